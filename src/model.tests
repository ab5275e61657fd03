// Slow and obvious versions of the spec's rules, which use none of the program's code, and the
// inputs that the tests compare them on.

// Returns the start and end of every run of filler, by looking at one byte at a time.
pub fn plain_runs(bytes: [u8], filler: u8) -> List<(Int, Int)> {
  var runs = List<(Int, Int)>(), start = 0
  for at in 0..=bytes.size {
    if at < bytes.size and bytes[at] == filler { continue }
    if start < at { runs.push((start, at)) }
    start = at + 1
  }

  runs
}

// Random bytes seldom have runs, so a generated file is a list of stretches.
pub type Stretch = filler(u8) | short_filler(ShortSize) | other(ShortSize) | noise(List<u8>)
pub type ShortSize = Int where 1 <= it <= 9

pub fn file_of(stretches: [Stretch], filler: u8) -> List<u8> {
  var bytes = List<u8>()
  for stretch in stretches {
    match stretch {
      :filler(size) => bytes.grow_by(size, filler)
      :short_filler(size) => bytes.grow_by(size, filler)
      :other(size) => for _ in 0..size { bytes.push(filler ^ (u8(1) << (bytes.size % 8))) }
      :noise(noise) => bytes.extend(noise)
    }
  }

  bytes
}
