import grants
import sim
import system { FakeDisk }
import ./fake_holes { FakeHoles }
import ./holes { Holes }
import ./model { ShortSize, Stretches, file_of }
import ./plan
import ./samples { survey_of_in }
import ./survey { Survey }

with Fs, Disk, FileInfo, FileControl = FakeDisk.new(), Holes = FakeHoles {}

fn copy_in_to_out(survey: Survey, pace: Pace) {
  apply(io.open_to_write("out"), io.open("in"), survey, pace)
}

test "each piece of a long write starts on a block boundary" {
  Fs.files["in"] = "....abcdefghijklmnopq...".bytes
  Fs.files["out"] = ".".repeat(24).into_bytes()
  (piece_size, offsets) = each((3, "4 8 12 16 20"), (11, "4 12 20"), (99, "4"))
  copy_in_to_out(survey_of_in('.', 4), Pace { piece_size })
  expect Disk.write_at.calls.map(call => "{call.args.at}").join(" ") == offsets
  expect io.read("out") == io.read("in")
}

test "writes that are read together still leave their gaps alone" {
  Fs.files["in"] = "ab..c...def.".bytes
  Fs.files["out"] = "????????????".bytes
  device = plan.Device { block_size: 4, write_cost: 0, byte_cost: 1 }
  copy_in_to_out(Survey.read(io.open("in"), grants.readable("in"), '.', 1, device), Pace {})
  expect io.read_text("out") == "ab??c???def?"
}

test "an original that has become shorter is a failure" {
  Fs.files["in"] = "abc.".bytes
  survey = survey_of_in('.', 4)
  Fs.files["in"] = "ab".bytes
  Fs.files["out"] = "....".bytes
  pace = Pace { piece_size: each(3, 4) }
  expect copy_in_to_out(survey, pace) fails io.Error { reason: :changed, .. }
}

test "a target that has been cut doesn't get its size back, which would hide the cut" {
  Fs.files["in"] = "a.......bc".bytes
  size = each(0..10)
  Fs.files["out"] = ".".repeat(size).into_bytes()
  pace = Pace { piece_size: each(4, 99) }
  expect copy_in_to_out(survey_of_in('.', 4), pace) fails io.Error { reason: :changed, .. }
  expect io.read("out").size < 10
}

test "a success is on disk, however the cores' writes and syncs overlap or fail" {
  original = "ab..c.efghijklm.....n...opqr"  // The second run isn't skipped, so its stage is empty.
  io.save("in", original)
  io.save("out", ".".repeat(original.size))
  survey = survey_of_in('.', 4)
  pace = Pace { piece_size: 4, sync_size: 5, round_size: each(3, 256) }
  is_copied = simulate(() => {
    copy_in_to_out(survey, pace) catch _ { return false }
    true
  })

  Disk.restart(Sim.below(9))
  if is_copied { expect io.read_text("out") == original }
}

test "just the plan's bytes are written, each once, however the work is divided" (
  stretches: Stretches,
  block_size: ShortSize,
  whole_blocks: Bool,
  piece_size: ShortSize,
  sync_size: ShortSize,
  round_size: ShortSize,
) {
  bytes = file_of(stretches, '.')
  Fs.files["in"] = bytes
  var expected = bytes.map(byte => ~byte), planned_size = 0
  Fs.files["out"] = expected
  survey = survey_of_in('.', block_size, whole_blocks)
  for write in survey.plan(0, survey.batch_count()).writes {
    expected[write.start..write.end].copy_from(bytes[write.start..write.end])
    planned_size += write.size()
  }

  copy_in_to_out(survey, Pace { piece_size, sync_size, round_size })
  expect io.read("out") == expected
  expect Disk.write_at.calls.all(call => call.args.at % block_size == 0)
  expect Disk.write_at.calls.sum(call => Int(call.args.data.size)) == planned_size
  if whole_blocks {
    ends = Disk.write_at.calls.map(call => call.args.at + call.args.data.size)
    expect ends.all(end => end % block_size == 0 or end == bytes.size)
  }
}
