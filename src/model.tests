// Slow and obvious versions of the spec's rules, which use none of the program's code, and the
// inputs that the tests compare them on.

// Returns the start and end of every run of filler, by looking at one byte at a time.
pub fn plain_runs(bytes: [u8], filler: u8) -> List<(Int, Int)> {
  var runs = List<(Int, Int)>(), start = 0
  for at in 0..=bytes.size {
    if at < bytes.size and bytes[at] == filler { continue }
    if start < at { runs.push((start, at)) }
    start = at + 1
  }

  runs
}

// Random bytes seldom have runs, so a generated file is a list of stretches.
pub type Stretch = filler(u8) | short_filler(ShortSize) | other(ShortSize) | noise(List<u8>)
pub type Stretches = List<Stretch> where it.size <= 8  // for the tests that a long file would slow
pub type ShortSize = Int where 1 <= it <= 9

pub fn file_of(stretches: [Stretch], filler: u8) -> List<u8> {
  var bytes = List<u8>()
  for stretch in stretches {
    match stretch {
      :filler(size) => bytes.grow_by(size, filler)
      :short_filler(size) => bytes.grow_by(size, filler)
      :other(size) => for _ in 0..size { bytes.push(filler ^ (u8(1) << (bytes.size % 8))) }
      :noise(noise) => bytes.extend(noise)
    }
  }

  bytes
}

// Returns the lowest cost of any writes that start on block boundaries and cover all the data. With
// `whole_blocks`, they also have to end on one, or with the file. For each prefix of the file, it
// tries every way that the last write could go.
pub fn lowest_cost(
  bytes: [u8],
  filler: u8,
  block_size: Int,
  per_write: Int,
  per_byte: Int,
  whole_blocks: Bool = false,
) -> Int {
  var lowest: List<Int?> = [0]  // It's none for a prefix whose writes can't all stop in time.
  for end in 1..=bytes.size {
    var choices = List<Int>()
    if bytes[end - 1] == filler and lowest[end - 1] is some(cost) { choices.push(cost) }
    can_end = not whole_blocks or end % block_size == 0 or end == bytes.size
    for start in 0..end {
      if can_end and start % block_size == 0 and lowest[start] is some(cost) {
        choices.push(cost + per_write + (end - start) * per_byte)
      }
    }

    lowest.push(choices.min())
  }

  lowest[bytes.size] else panic("one write can always cover the whole file")
}

// Returns the CRC-32 of `bytes`, a bit at a time.
pub fn plain_crc(bytes: [u8]) -> u32 {
  var sum: u32 = 0xffff_ffff
  for byte in bytes {
    sum ^= u32(byte)
    for _ in 0..8 {
      sum = if (sum & 1) == 1 { (sum >> 1) ^ 0xedb8_8320 } else { sum >> 1 }
    }
  }

  ~sum
}

// Ends a pack with the right last line.
pub fn sealed(body: [u8]) -> List<u8> { concat([body, "end {plain_crc(body).hex(8)}\n"]) }

// Returns the pack of these writes. `settings` are the header's fields after the size.
pub fn pack_of(original: [u8], settings: Str, writes: [(Int, Int)]) -> List<u8> {
  var body = "blankmap-pack 1 {original.size} {settings}\n".into_bytes()
  for (start, end) in writes {
    body.extend(concat(["{start} {end}\n", original[start..end], "\n"]))
  }

  sealed(body)
}
