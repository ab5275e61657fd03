import grants
import sim
import system { FakeDisk }
import ./fake_holes { FakeHoles }
import ./holes { Holes }
import ./model { ShortSize, Stretch, file_of, plain_runs }
import ./samples { long_runs }

with Fs, Disk, FileInfo, FileControl = FakeDisk.new(), Holes = FakeHoles {}

fn runs_in(bytes: [u8], filler: u8, min_size: Positive, division: Division) -> List<(Int, Int)> {
  wanted = long_runs(min_size, bytes.size)
  (file, place) = (io.open("file"), grants.readable("file"))
  parts = fold_parts(
    file,
    place,
    filler,
    wanted,
    List<Part>(),
    (edit parts, part) => parts.push(part),
    division,
  )

  var joiner = Joiner.new(filler, wanted), runs = List<Span>()
  for part in parts {
    if joiner.join(part) is some(run) { runs.push(run) }
    runs.extend(part.runs)
  }

  if joiner.last_run() is some(run) { runs.push(run) }
  runs.map(run => (Int(run.start), Int(run.end)))
}

test "the runs match a plain scan, however the file is divided" (
  stretches: List<Stretch>,
  filler: u8,
  min_size: u8,
  job_size: u8,
  buffer_size: u8,
) {
  bytes = file_of(stretches, filler)
  Fs.files["file"] = bytes
  division = Division { job_size: Int(job_size) + 1, buffer_size: Int(buffer_size) + 1 }
  expect runs_in(bytes, filler, Int(min_size) + 1, division)
    == plain_runs(bytes, filler).filter(((start, end)) => end - start > min_size)
}

test "a hole is filler if that's zero, and otherwise data" (
  stretches: List<Stretch>,
  min_size: u8,
  page_size: ShortSize,
  stored_pages: u8,
  job_size: u8,
) {
  bytes = file_of(stretches, 0)
  Fs.files["file"] = bytes
  division = Division { job_size: Int(job_size) + 1 }
  with Holes = FakeHoles.of(bytes, page_size, stored_pages) {
    for filler in [u8(0), 1] {
      expect runs_in(bytes, filler, min_size % 16 + 1, division)
        == plain_runs(bytes, filler).filter(((start, end)) => end - start > min_size % 16)
    }
  }
}

test "a hole isn't read" {
  bytes = concat(["ab", List.filled(10, u8(0)), "c"])
  Fs.files["file"] = bytes
  with Holes = FakeHoles.of(bytes, 4) { expect runs_in(bytes, 0, 1, Division {}) == [(2, 12)] }
  expect Disk.read_at_yielding.calls.map(call => call.args.at).sorted() == [0, 12]
}

test "short fragments add up to a long run, whichever core finishes first" {
  bytes = "a.......b..c......".bytes
  Fs.files["file"] = bytes
  simulate(only: [], () => {
    expect runs_in(bytes, '.', 6, Division { job_size: 3, buffer_size: 2 }) == [(1, 8), (12, 18)]
  })
}

test "a file that has become shorter is a failure" {
  Fs.files["file"] = "a..".bytes
  expect runs_in("a....".bytes, '.', 1, Division {}) fails io.Error { reason: :changed, .. }
}
