import system { FakeDisk }

with Fs, Disk, FileInfo, FileControl = FakeDisk.new()

test "each piece of a long write starts on a block boundary" {
  Fs.files["in"] = "....abcdefghijklmnopq...".bytes
  Fs.files["out"] = ".".repeat(24).into_bytes()
  (piece_size, offsets) = each((3, "4 8 12 16 20"), (11, "4 12 20"), (99, "4"))
  source = io.open("in")
  apply(open("out", source), source, [Span { start: 4, end: 21 }], 4, piece_size)
  expect Disk.write_at.calls.map(call => "{call.args.at}").join(" ") == offsets
  expect io.read("out") == io.read("in")
}

test "another name for the original is refused" {
  Fs.files["in"] = "a...".bytes
  expect open("./in", io.open("in")) fails Refusal.is_source
}

test "a stray byte is refused in a gap, and nowhere else" {
  stray = each(0..20)
  var bytes = List.filled(20, u8('.'))
  bytes[stray] = 'x'
  Fs.files["out"] = bytes
  gaps = [Span { start: 0, end: 4 }, Span { start: 8, end: 20 }]
  division = Division { job_size: 5, buffer_size: 2 }
  if 4 <= stray < 8 {
    expect check_prefilled(io.open("out"), gaps, '.', division) succeeds
  } else {
    check_prefilled(io.open("out"), gaps, '.', division) catch Refusal(refusal) {
      expect refusal == :not_prefilled(stray)
      return
    }

    panic("the stray byte was accepted")
  }
}
