// Finds the runs of filler in a part of a file, with vector comparisons.
import masks
import ./span { Positive, Span }
import ./wanted { Wanted }

const word_size = 64  // One comparison covers this many bytes, and gives a bit for each.
const group_size = 64 * word_size  // One more word has a bit for each of a group's words.
const longest_inner_run = word_size - 2  // A run within a word has a byte of data on each side.

// What a part of a file holds. The filler on either side of `data` may go on outside the part.
pub type Part {
  pub readonly start: Size,
  pub readonly end: Size,
  pub readonly data: Span?,       // from the first byte of data to the last
  pub readonly runs: List<Span>,  // the wanted runs between those
}

// Returns a part that holds only zeros, with no need to scan them.
pub fn Part.of_zeros(span: Span, filler: u8) -> Part {
  Part { start: span.start, end: span.end, data: if filler == 0 { none } else { span }, runs: [] }
}

// Scans a part of a file, which it's given in chunks.
pub type Search { start: Size, end: Size, finder: Finder }

type Finder {
  filler: u8,
  wanted: Wanted,
  min_size: Positive,    // no shorter run between two bytes of data is wanted
  first_data: Size = 0,  // the position of the first byte of data, once there is one
  run_start: Size = 0,   // the position after the latest, or else 0
  runs: List<Span> = [],
}

pub fn Search.new(filler: u8, wanted: Wanted, start: Size) -> Search {
  Search { start, end: start, finder: Finder { filler, wanted, min_size: wanted.min_inner_size() } }
}

// Takes in the next chunk. A part can have millions of short runs, so those that aren't wanted
// are dropped at once.
pub simd fn Search.add(edit self, bytes: [u8]) {
  filler = @finder.filler
  var at: Size = 0, words = [u64(0); 64], starts = [0; 64]
  while at + group_size <= bytes.size {
    group = bytes[at..at + group_size]
    for index in 0..64 {
      words[index] = masks.bitmask_x64(k => group[index * word_size + k] != filler)
    }

    @finder.add_group(@end + at, words, edit starts)
    at += group_size
  }

  while at + word_size <= bytes.size {
    @finder.add_word(@end + at, masks.bitmask_x64(k => bytes[at + k] != filler))
    at += word_size
  }

  if at < bytes.size {
    last_bits = masks.bitmask_x64(k => at + k < bytes.size and bytes[at + k] != filler)
    @finder.add_word(@end + at, last_bits)
  }

  @end += bytes.size
}

pub fn Search.finish(take self) -> Part {
  Finder { first_data, run_start, runs, .. } = take @finder
  data = if run_start == 0 { none } else { Span { start: first_data, end: run_start } }
  Part { start: @start, end: @end, data, runs }
}

// Returns the position of the first byte that isn't filler.
pub simd fn find_data(bytes: [u8], filler: u8) -> Int? {
  var at: Size = 0
  while at + word_size <= bytes.size {
    data_bits = masks.bitmask_x64(k => bytes[at + k] != filler)
    if data_bits != 0 { return at + data_bits.trailing_zeros() }
    at += word_size
  }

  at + try bytes[at..].find_where(byte => byte != filler)
}

// Takes in the group at `at`, given the bits of its `words`. `starts` is scratch space.
//
// No processor can guess where the runs in a file of records end. So this visits just the words
// that have data, notes without a branch which of them end a long run, and then visits those.
inline fn Finder.add_group(edit self, at: Size, words: [u64; 64], edit starts: [Int; 64]) {
  with_data = masks.bitmask_x64(index => words[index] != 0)
  if @min_size <= longest_inner_run or @run_start == 0 {
    each_set_bit(with_data, index => @add_word(at + index * word_size, words[index]))
    return
  }

  var with_run_end: u64 = 0, run_start = @run_start
  each_set_bit(with_data, index => {
    word_start = at + index * word_size
    size = word_start + words[index].trailing_zeros() - run_start
    with_run_end |= u64(Int(size >= @min_size)) << index
    starts[index] = run_start
    run_start = word_start + words[index].bit_width()
  })

  @run_start = run_start
  each_set_bit(with_run_end, index => {
    end = at + index * word_size + words[index].trailing_zeros()
    @keep(Span { start: starts[index], end })
  })
}

inline fn each_set_bit(bits: u64, visit: fn(masks.Lane64)) {
  var rest = bits
  while rest != 0 {
    visit(masks.first_set_bit(rest))
    rest = masks.clear_first_set_bit(rest)
  }
}

// Takes in the 64 bytes at `at`. `data_bits` has a bit set for each that isn't filler.
inline fn Finder.add_word(edit self, at: Size, data_bits: u64) {
  if data_bits == 0 { return }

  // The first byte of data ends the run that came into this word.
  run_end = at + data_bits.trailing_zeros()
  if @run_start == 0 {
    @first_data = run_end
  } else if run_end - @run_start >= @min_size {
    @keep(Span { start: @run_start, end: run_end })
  }

  if @min_size <= longest_inner_run { @add_inner_runs(at, data_bits) }
  @run_start = at + data_bits.bit_width()
}

inline fn Finder.add_inner_runs(edit self, at: Size, data_bits: u64) {
  long_bits = long_run_bits(inner_filler_bits(data_bits), @min_size)
  each_set_bit(long_bits & ~(long_bits <<% 1), start => {
    size = (data_bits >> start).trailing_zeros()
    @keep(Span { start: at + start, end: at + start + size })
  })
}

inline fn Finder.keep(edit self, run: Span) {
  if @wanted.has(run) { @runs.push(run) }
}

// Returns the clear bits of `data_bits` that have a set bit somewhere on each side.
inline fn inner_filler_bits(data_bits: u64) -> u64 {
  require data_bits != 0

  from_first = u64.max_value() <<% data_bits.trailing_zeros()
  up_to_last = u64.max_value() >> data_bits.leading_zeros()
  ~data_bits & from_first & up_to_last
}

// Returns the bits that begin `size` set bits in a row. Each round doubles the length that's been
// checked, so short runs vanish in at most six rounds, however many of them there are.
inline fn long_run_bits(bits: u64, size: Positive) -> u64 {
  require size <= word_size

  var found = bits, checked = 1
  while checked < size {
    step = min(checked, size - checked)
    found &= found >> step
    checked += step
  }

  found
}
