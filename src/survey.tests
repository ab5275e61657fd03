import grants
import system { FakeDisk }
import ./fake_holes { FakeHoles }
import ./holes { Holes }
import ./model { ShortSize, Stretch, file_of, plain_runs }

with Fs, Disk, FileInfo, FileControl = FakeDisk.new(), Holes = FakeHoles {}

test "the batches add up to the map and the plan of the whole file" (
  stretches: List<Stretch>,
  min_run: ShortSize,
  block_size: ShortSize,
  write_cost: u8,
  byte_cost: u8,
  whole_blocks: Bool,
  batch_size: ShortSize,
  at_once: ShortSize,
) {
  bytes = file_of(stretches, '.')
  Fs.files["file"] = bytes
  device = Device { block_size, write_cost, byte_cost, whole_blocks }
  survey = Survey.read(io.open("file"), grants.readable("file"), '.', min_run, device, batch_size)

  var long_runs = List<Span>(), writes = List<Span>(), gaps = List<Span>()
  for index in 0..survey.batch_count() by at_once {
    (mapped, more_runs) = survey.long_runs(index, at_once)
    expect mapped == (long_runs.last()?.end else 0)
    long_runs.extend(more_runs)
    writes.extend(survey.plan(index, at_once).writes)
    gaps.extend(survey.plan(index, at_once).gaps())
  }

  all_runs = plain_runs(bytes, '.').map(((start, end)) => Span { start, end })
  expect long_runs == all_runs.filter(run => run.size() >= min_run)
  expect (survey.last_data()?.start else bytes.size) == (long_runs.last()?.end else 0)
  expect writes == device.plan_writes(all_runs, 0, true, bytes.size).writes
  expect gaps == span.complement(writes, 0, bytes.size)
}
