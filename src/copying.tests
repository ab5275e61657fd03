import sim
import system { FakeDisk }

with Fs, Disk, FileInfo, FileControl = FakeDisk.new()

fn spans(bounds: [(Int, Int)]) -> List<Span> { bounds.map(((start, end)) => Span { start, end }) }

// Copies from "in" to "out", in blocks of 4 bytes.
fn apply_batches(batches: [List<Span>], pace: Pace) {
  apply(io.open_to_write("out"), io.open("in"), 4, batches.size, index => batches[index], pace)
}

test "each piece of a long write starts on a block boundary" {
  Fs.files["in"] = "....abcdefghijklmnopq...".bytes
  Fs.files["out"] = ".".repeat(24).into_bytes()
  (piece_size, offsets) = each((3, "4 8 12 16 20"), (11, "4 12 20"), (99, "4"))
  apply_batches([spans([(4, 21)])], Pace { piece_size })
  expect Disk.write_at.calls.map(call => "{call.args.at}").join(" ") == offsets
  expect io.read("out") == io.read("in")
}

test "writes that are read together still leave their gaps alone" {
  Fs.files["in"] = "ab..c...def.".bytes
  Fs.files["out"] = "????????????".bytes
  apply_batches([spans([(0, 2), (4, 5), (8, 11)])], Pace {})
  expect io.read_text("out") == "ab??c???def?"
}

test "an original that has become shorter is a failure" {
  Fs.files["in"] = "ab".bytes
  Fs.files["out"] = "....".bytes
  pace = Pace { piece_size: each(3, 4) }
  expect apply_batches([spans([(0, 3)])], pace) fails io.Error { reason: :changed, .. }
}

test "a success is on disk, however the cores' writes and syncs overlap or fail" {
  original = "ab..cdefghijklm.....n...opqr"
  io.save("in", original)
  io.save("out", ".".repeat(original.size))
  batches = [spans([(0, 2), (4, 15)]), [], spans([(20, 21), (24, 28)])]
  is_copied = simulate(() => {
    apply_batches(batches, Pace { piece_size: 4, sync_size: 5 }) catch _ { return false }
    true
  })

  Disk.restart(Sim.below(9))
  if is_copied { expect io.read_text("out") == original }
}
