// Finds the runs of filler in a buffer, with vector comparisons.
import masks
import ./span { Positive, Span }

const word_size = 64  // One comparison covers this many bytes, and gives a bit for each.

// Returns the runs of filler in `bytes` that have at least `min_size` bytes, in order. A run that
// touches either end is returned whatever its size, since it may go on in the next buffer.
pub simd fn find_runs(bytes: [u8], filler: u8, min_size: Positive) -> List<Span> {
  var search = Search { min_size }, at: Size = 0
  while at + word_size <= bytes.size {
    search.add_word(at, masks.bitmask_x64(k => bytes[at + k] != filler))
    at += word_size
  }

  search.add_word(at, masks.bitmask_x64(k => at + k < bytes.size and bytes[at + k] != filler))
  search.finish(bytes.size)
}

// Returns the position of the first byte that isn't filler.
pub simd fn find_data(bytes: [u8], filler: u8) -> Int? {
  var at: Size = 0
  while at + word_size <= bytes.size {
    data_bits = masks.bitmask_x64(k => bytes[at + k] != filler)
    if data_bits != 0 { return at + data_bits.trailing_zeros() }
    at += word_size
  }

  at + try bytes[at..].find_where(byte => byte != filler)
}

// `run_start` is the position after the last byte of data that has been seen.
type Search { min_size: Positive, run_start: Size = 0, runs: List<Span> = [] }

// Takes in the 64 bytes at `at`. `data_bits` has a bit set for each that isn't filler.
inline fn Search.add_word(edit self, at: Size, data_bits: u64) {
  if data_bits == 0 { return }

  // The first byte of data ends the run that came into this word.
  run_end = at + data_bits.trailing_zeros()
  if run_end - @run_start >= @min_size or (@run_start == 0 and run_end > 0) {
    @runs.push(Span { start: @run_start, end: run_end })
  }

  // A run that lies within the word needs a byte of data on each side.
  if @min_size <= word_size - 2 { @add_inner_runs(at, data_bits) }
  @run_start = at + data_bits.bit_width()
}

inline fn Search.add_inner_runs(edit self, at: Size, data_bits: u64) {
  long_bits = long_run_bits(inner_filler_bits(data_bits), @min_size)
  var starts = long_bits & ~(long_bits <<% 1)
  while starts != 0 {
    start = masks.first_set_bit(starts)
    size = (data_bits >> start).trailing_zeros()
    @runs.push(Span { start: at + start, end: at + start + size })
    starts = masks.clear_first_set_bit(starts)
  }
}

inline fn Search.finish(take self, size: Size) -> List<Span> {
  if @run_start < size { @runs.push(Span { start: @run_start, end: size }) }
  @runs
}

// Returns the clear bits of `data_bits` that have a set bit somewhere on each side.
inline fn inner_filler_bits(data_bits: u64) -> u64 {
  require data_bits != 0

  from_first = u64.max_value() <<% data_bits.trailing_zeros()
  up_to_last = u64.max_value() >> data_bits.leading_zeros()
  ~data_bits & from_first & up_to_last
}

// Returns the bits that begin `size` set bits in a row. Each round doubles the length that's been
// checked, so short runs vanish in at most six rounds, however many of them there are.
inline fn long_run_bits(bits: u64, size: Positive) -> u64 {
  require size <= word_size

  var found = bits, checked = 1
  while checked < size {
    step = min(checked, size - checked)
    found &= found >> step
    checked += step
  }

  found
}
