import system { FakeDisk }

with Fs, Disk, FileInfo, FileControl = FakeDisk.new()

test "each piece of a long write starts on a block boundary" {
  Fs.files["in"] = "....abcdefghijklmnopq...".bytes
  Fs.files["out"] = ".".repeat(24).into_bytes()
  (piece_size, offsets) = each((3, "4 8 12 16 20"), (11, "4 12 20"), (99, "4"))
  source = io.open("in")
  apply(open("out", source), source, [Span { start: 4, end: 21 }], 4, piece_size)
  expect Disk.write_at.calls.map(call => "{call.args.at}").join(" ") == offsets
  expect io.read("out") == io.read("in")
}

test "another name for the original is refused" {
  Fs.files["in"] = "a...".bytes
  expect open("./in", io.open("in")) fails Refusal.is_source
}
