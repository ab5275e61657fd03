import grants
import system { FakeDisk }
import ./fake_holes { FakeHoles }
import ./holes { Holes }

with Fs, Disk, FileInfo, FileControl = FakeDisk.new(), Holes = FakeHoles {}

test "another name for the original is refused" {
  Fs.files["in"] = "a...".bytes
  expect open("./in", io.open("in")) fails Refusal.is_source
}

// Returns why the file "out" is refused, if it is.
fn refusal(gaps: [Span], filler: u8) -> Refusal? {
  division = each(Division { job_size: 5, buffer_size: 2 }, Division { buffer_size: 7 })
  with Holes = FakeHoles.of(io.read("out"), 3) {
    (file, place) = (io.open("out"), grants.readable("out"))
    check_prefilled(file, place, filler, 1, _ => copy gaps, division) catch Refusal(why) {
      return why
    }
  }

  none
}

test "a stray byte is refused in a gap, and nowhere else" {
  (stray, filler) = (each(0..20), each(u8('.'), 0))
  var bytes = List.filled(20, filler)
  bytes[stray] = 'x'
  Fs.files["out"] = bytes
  found = refusal([Span { start: 0, end: 4 }, Span { start: 8, end: 20 }], filler)
  if 4 <= stray < 8 { expect found is none } else { expect found == :not_prefilled(stray) }
}

test "a hole isn't prefilled with anything but zeros" {
  Fs.files["out"] = List.filled(6, u8(0))
  expect refusal([Span { start: 1, end: 6 }], 0xff) == :not_prefilled(1)
}
