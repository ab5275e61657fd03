import grants
import system { FakeDisk }
import ./fake_holes { FakeHoles }
import ./holes { Holes }
import ./model { ShortSize, Stretches, file_of }
import ./samples { survey_of_in }

with Fs, Disk, FileInfo, FileControl = FakeDisk.new(), Holes = FakeHoles {}

test "another name for the original is refused" {
  Fs.files["in"] = "a...".bytes
  file = io.open("in")
  expect open("./in", Source.watch(file, :original), 4) fails Refusal.is_source(:original)
}

// Returns why the file "out" is refused as a target for `original`, if it is.
fn refusal(original: [u8], filler: u8) -> Refusal? {
  Fs.files["in"] = original
  survey = survey_of_in(filler, 4)
  division = each(Division { job_size: 5, buffer_size: 2 }, Division { buffer_size: 7 })
  with Holes = FakeHoles.of(io.read("out"), 3) {
    (file, place) = (io.open("out"), grants.readable("out"))
    check_prefilled(file, place, filler, survey, division) catch Refusal(why) { return why }
  }

  none
}

test "a stray byte is refused in a gap, and nowhere else" {
  (stray, filler) = (each(0..20), each(u8('.'), 0))
  var bytes = List.filled(20, filler)
  var original = copy bytes
  original[4..8].copy_from("ab?d")
  original[6] = filler  // This run isn't skipped, so its stage has no gap.
  bytes[stray] = 'x'
  Fs.files["out"] = bytes
  found = refusal(original, filler)
  if 4 <= stray < 8 { expect found is none } else { expect found == :not_prefilled(stray) }
}

test "a target is refused at the first byte that the plan would leave wrong, if there is one" (
  stretches: Stretches,
  strays: List<u16>,
  is_zero_filled: Bool,
) {
  filler: u8 = if is_zero_filled { 0 } else { 0xff }
  original = file_of(stretches, filler)
  var bytes = List.filled(original.size, filler)
  if not bytes.is_empty() {
    for stray in strays { bytes[stray % bytes.size] = ~filler }
  }

  Fs.files["out"] = bytes
  found = refusal(original, filler)

  // This plan writes each block up to its last byte of data.
  for at, byte in original {
    if byte != filler {
      bytes[at - at % 4..at + 1].copy_from(original[at - at % 4..at + 1])
    }
  }

  for at, byte in bytes {
    if byte != original[at] {
      expect found == :not_prefilled(at)
      return
    }
  }

  expect found is none
}

test "a hole isn't prefilled with anything but zeros" {
  Fs.files["out"] = List.filled(6, u8(0))
  expect refusal([u8('x'), 0xff, 0xff, 0xff, 0xff, 0xff], 0xff) == :not_prefilled(1)
}

test "a gap that the target has lost doesn't pass for filler" {
  Fs.files["out"] = "....".bytes
  expect refusal("a.......".bytes, '.') fails io.Error { reason: :changed, .. }
}
