// Finds the runs of filler in a part of a file, with vector comparisons.
import masks
import ./plain
import ./span { Positive, Span }
import ./wanted { Wanted }

part proofs/scan

const word_size = 64  // One comparison covers this many bytes, and gives a bit for each.
const group_size = 64 * word_size  // One more word has a bit for each of a group's words.
const longest_inner_run = word_size - 2  // A run within a word has a byte of data on each side.

// What a part of a file holds. The filler on either side of `data` may go on outside the part.
pub type Part {
  pub readonly filler: u8,
  pub readonly wanted: Wanted,
  pub readonly start: Size,
  pub readonly end: Size,
  pub readonly data: Span?,       // from the first byte of data to the last
  pub readonly runs: List<Span>,  // the wanted runs between those
  // the file up to `end`, as if it were blank up to `start`
  pub readonly bytes: ProofOnly<List<u8>>,
}
  claim @start <= @end and @bytes.size == @end and plain.is_blank(@bytes, @filler, 0, @start)

  // It's what a plain scan finds.
  claim (@data?.end else 0) == plain.run_start(@bytes, @filler, @end)
  claim if @data is some(data) { is_first_data(@bytes, @filler, data.start) }
  claim @runs == inner_runs(@wanted, @bytes, @filler, @end)

pub spec fn is_first_data(bytes: [u8], filler: u8, at: Int) -> Bool {
  plain.is_blank(bytes, filler, 0, at) and plain.is_data(bytes, filler, at)
}

// The wanted runs in the first `count` bytes that have data on both sides.
pub spec fn inner_runs(wanted: Wanted, bytes: [u8], filler: u8, count: Size) -> [Span] {
  plain.ended_runs(bytes, filler, count).filter(run => run.start > 0 and wanted.includes(run))
}

// Returns a part that holds only zeros, with no need to scan them.
pub fn Part.of_zeros(span: Span, filler: u8, wanted: Wanted) -> Part {
  claim result.start == span.start and result.end == span.end
  claim every at in span.start..span.end { result.bytes[at] == 0 }

  spec bytes = repeated_byte(filler, span.start) + repeated_byte(0, span.end - span.start)
  proof zeros_have_no_inner_run(wanted, bytes, filler, span.start, span.end)
  data = if filler == 0 { none } else { span }
  Part {
    filler,
    wanted,
    start: span.start,
    end: span.end,
    data,
    runs: [],
    bytes: proof_only(bytes),
  }
}

// Scans a part of a file, which it's given in chunks.
pub type Search { pub readonly start: Size, pub readonly end: Size, finder: Finder }
  claim @start <= @end and @finder.bytes.size == @end
  claim plain.is_blank(@finder.bytes, @finder.filler, 0, @start)
  claim @finder.is_set_up() and @finder.is_at(@end)

// The bytes that have been given, at their offsets in the file.
pub spec fn Search.bytes(self) -> [u8] { @finder.bytes }

type Finder {
  filler: u8,
  wanted: Wanted,
  min_size: Positive,    // no shorter run between two bytes of data is wanted
  first_data: Size = 0,  // the position of the first byte of data, once there is one
  run_start: Size = 0,   // the position after the latest, or else 0
  runs: List<Span> = [],
  bytes: ProofOnly<List<u8>>,
}

pub fn Search.new(filler: u8, wanted: Wanted, start: Size) -> Search {
  require start <= wanted.file_size
  claim result.start == start and result.end == start

  min_size = wanted.min_inner_size()
  finder = Finder { filler, wanted, min_size, bytes: proof_only(repeated_byte(filler, start)) }
  proof filler_changes_nothing(finder, 0, start)
  Search { start, end: start, finder }
}

// Takes in the next chunk. A part can have millions of short runs, so those that aren't wanted
// are dropped at once.
pub simd fn Search.add(edit self, bytes: [u8]) {
  require @end + bytes.size <= @finder.wanted.file_size
  claim @bytes() == (old self).bytes() + bytes and @start == old @start

  proof later_bytes_change_nothing(@finder.bytes, @finder.bytes + bytes, @finder.filler, @end)
  @finder.bytes = proof_only(@finder.bytes + bytes)
  filler = @finder.filler
  var at: Size = 0, words = [u64(0); 64], starts = [0; 64]
  while at + group_size <= bytes.size {
    invariant at <= bytes.size and @finder.is_at(@end + at)

    group = bytes[at..at + group_size]
    for index in 0..64 {
      invariant every done in 0..index {
        @finder.has_word(@end + at + done * word_size, words[done])
      }

      words[index] = masks.bitmask_x64(k => group[index * word_size + k] != filler)
    }

    @finder.add_group(@end + at, words, edit starts)
    at += group_size
  }

  while at + word_size <= bytes.size {
    invariant at <= bytes.size and @finder.is_at(@end + at)

    @finder.add_word(@end + at, masks.bitmask_x64(k => bytes[at + k] != filler))
    at += word_size
  }

  if at < bytes.size {
    last_bits = masks.bitmask_x64(k => at + k < bytes.size and bytes[at + k] != filler)
    @finder.add_word(@end + at, last_bits)
  }

  @end += bytes.size
}

pub fn Search.finish(take self) -> Part {
  claim result.start == @start and result.end == @end and result.bytes == @bytes()

  Finder { filler, wanted, first_data, run_start, runs, bytes, .. } = take @finder
  data = if run_start == 0 { none } else { Span { start: first_data, end: run_start } }
  Part { filler, wanted, start: @start, end: @end, data, runs, bytes }
}

// Returns the position of the first byte that isn't filler.
pub simd fn find_data(bytes: [u8], filler: u8) -> Int? {
  claim result == bytes.find_where(byte => byte != filler)

  var at: Size = 0
  while at + word_size <= bytes.size {
    invariant every before in 0..at { bytes[before] == filler }

    data_bits = masks.bitmask_x64(k => bytes[at + k] != filler)
    if data_bits != 0 { return at + data_bits.trailing_zeros() }
    at += word_size
  }

  at + try bytes[at..].find_where(byte => byte != filler)
}

// Takes in the group at `at`, given the bits of its `words`. `starts` is scratch space.
//
// No processor can guess where the runs in a file of records end. So this visits just the words
// that have data, notes without a branch which of them end a long run, and then visits those.
inline fn Finder.add_group(edit self, at: Size, words: [u64; 64], edit starts: [Int; 64]) {
  proved require @is_set_up() and @is_at(at) and @has_group(at, words)
  claim @is_at(at + group_size)

  with_data = masks.bitmask_x64(index => words[index] != 0)
  if @min_size <= longest_inner_run or @run_start == 0 {
    @add_words(at, words, with_data)
  } else {
    @keep_ended_runs(at, words, @note_run_ends(at, words, with_data, edit starts), starts)
  }
}

inline fn Finder.add_words(edit self, at: Size, words: [u64; 64], with_data: u64) {
  proved require @is_set_up() and @is_at(at) and @has_group(at, words)
  proved require every index in 0..64 { has_bit(with_data, index) == (words[index] != 0) }
  claim @is_at(at + group_size)

  var rest = with_data
  spec var from = 0
  while rest != 0 {
    invariant is_rest(rest, with_data, from) and @is_at(at + from * word_size)

    index = pop_bit(edit rest)
    proof empty_words_change_nothing(self, at, words, from, index)
    @add_word(at + index * word_size, words[index])
    spec from = index + 1
  }

  proof empty_words_change_nothing(self, at, words, from, 64)
}

// Returns a bit for each word that ends a long run, and notes in `starts` where that run began.
inline fn Finder.note_run_ends(
  edit self,
  at: Size,
  words: [u64; 64],
  with_data: u64,
  edit starts: [Int; 64],
) -> u64 {
  proved require @is_set_up() and @run_start == @plain_start(at) and @has_group(at, words)
  proved require every index in 0..64 { has_bit(with_data, index) == (words[index] != 0) }
  claim @run_start == @plain_start(at + group_size) and @run_start >= old @run_start
  claim every index in 0..64 { @has_noted(at, words, result, starts, index) }

  var rest = with_data, run_ends: u64 = 0, run_start = @run_start
  spec var from = 0
  while rest != 0 {
    invariant is_rest(rest, with_data, from) and run_start == @plain_start(at + from * word_size)
    invariant every index in 0..from { @has_noted(at, words, run_ends, starts, index) }
    invariant every index in from..64 { not has_bit(run_ends, index) }

    index = pop_bit(edit rest)
    word_start = at + index * word_size
    proof empty_words_change_nothing(self, at, words, from, index)
    proof ends_of_word(self, word_start, words[index], word_start + word_size)
    size = word_start + words[index].trailing_zeros() - run_start
    run_ends = with_bit(run_ends, index, size >= @min_size)
    starts[index] = run_start
    run_start = word_start + words[index].bit_width()
    spec from = index + 1
  }

  proof empty_words_change_nothing(self, at, words, from, 64)
  @run_start = run_start
  run_ends
}

inline fn Finder.keep_ended_runs(
  edit self,
  at: Size,
  words: [u64; 64],
  run_ends: u64,
  starts: [Int; 64],
) {
  proved require @is_set_up() and @runs == @plain_runs(at) and @has_group(at, words)
  proved require @min_size > longest_inner_run and @plain_start(at) > 0
  proved require every index in 0..64 { @has_noted(at, words, run_ends, starts, index) }
  claim @runs == @plain_runs(at + group_size)

  var rest = run_ends
  spec var from = 0
  while rest != 0 {
    invariant is_rest(rest, run_ends, from) and @runs == @plain_runs(at + from * word_size)

    index = pop_bit(edit rest)
    word_start = at + index * word_size
    prove @has_noted(at, words, run_ends, starts, index) and starts[index] > 0
    proof words_without_ends_add_no_run(self, at, words, run_ends, starts, from, index)
    proof ends_of_word(self, word_start, words[index], word_start + word_size)
    @keep(Span { start: starts[index], end: word_start + words[index].trailing_zeros() })
    spec from = index + 1
  }

  proof words_without_ends_add_no_run(self, at, words, run_ends, starts, from, 64)
}

// Clears the lowest set bit, and returns its position.
inline fn pop_bit(edit bits: u64) -> masks.Lane64 {
  require bits != 0
  claim has_bit(old bits, result) and every k in 0..result { not has_bit(old bits, k) }
  claim every k in 0..64 { has_bit(bits, k) == (k > result and has_bit(old bits, k)) }

  position = masks.first_set_bit(bits)
  bits = masks.clear_first_set_bit(bits)
  position
}

inline fn with_bit(bits: u64, position: masks.Lane64, is_set: Bool) -> u64 {
  claim every k in 0..64 {
    has_bit(result, k) == (has_bit(bits, k) or (is_set and k == position))
  }

  bits | (u64(Int(is_set)) << position)
}

// Takes in the 64 bytes at `at`. `data_bits` has a bit set for each that isn't filler.
inline fn Finder.add_word(edit self, at: Size, data_bits: u64) {
  proved require @is_set_up() and at <= @bytes.size and @is_at(at) and @has_word(at, data_bits)
  claim @is_at(min(at + word_size, @bytes.size))

  spec end = min(at + word_size, @bytes.size)
  if data_bits == 0 {
    proof filler_changes_nothing(self, at, end)
    return
  }

  // The first byte of data ends the run that came into this word.
  proof ends_of_word(self, at, data_bits, end)
  run_end = at + data_bits.trailing_zeros()
  if @run_start == 0 {
    @first_data = run_end
  } else if run_end - @run_start >= @min_size {
    @keep(Span { start: @run_start, end: run_end })
  }

  if @min_size <= longest_inner_run { @add_inner_runs(at, data_bits) }
  @run_start = at + data_bits.bit_width()
}

inline fn Finder.add_inner_runs(edit self, at: Size, data_bits: u64) {
  spec first = data_bits.trailing_zeros()
  spec after = data_bits.bit_width()
  proved require @is_set_up() and @has_word(at, data_bits) and data_bits != 0
  proved require first < after
    and at + after <= @bytes.size
    and @runs == @plain_runs(at + first + 1)
  claim @runs == @plain_runs(at + after)

  run_starts = inner_run_starts(data_bits, @min_size)
  proof ends_of_bits(data_bits)
  prove every byte in at + first + 1..at + after {
    @begins_long_run(byte) == has_bit(run_starts, byte - at)
  }

  var rest = run_starts
  spec var from = first + 1
  while rest != 0 {
    invariant is_rest(rest, run_starts, from) and first < from <= after and @is_data(at + from - 1)
    invariant @runs == @plain_runs(at + from)

    start = pop_bit(edit rest)
    size = (data_bits >> start).trailing_zeros()
    proof short_runs_change_nothing(self, at + from, at + start)
    proof run_in_bits(data_bits, @min_size, start)
    proof one_inner_run(self, at + start, at + start + size)
    @keep(Span { start: at + start, end: at + start + size })
    spec from = start + size + 1
  }

  proof short_runs_change_nothing(self, at + from, at + after)
}

inline fn Finder.keep(edit self, run: Span) {
  claim @runs == old @runs + if @wanted.includes(run) { [run] } else { [] }

  if @wanted.has(run) { @runs.push(run) }
}

// Returns the first bit of each run of at least `size` clear bits that has a set bit on each side.
inline fn inner_run_starts(data_bits: u64, size: Positive) -> u64 {
  require data_bits != 0, size <= longest_inner_run
  claim every k in 0..64 { has_bit(result, k) == is_run_start(data_bits, size, k) }

  inner_bits = inner_filler_bits(data_bits)
  long_bits = long_run_bits(inner_bits, size)
  proof ends_of_bits(data_bits)

  prove every k in 0..64 {
    (are_set(inner_bits, k, k + size) and not are_set(inner_bits, k - 1, k - 1 + size))
      == is_run_start(data_bits, size, k)
  }

  long_bits & ~(long_bits <<% 1)
}

// Returns the clear bits of `data_bits` that have a set bit somewhere on each side.
inline fn inner_filler_bits(data_bits: u64) -> u64 {
  require data_bits != 0
  claim every k in 0..64 { has_bit(result, k) == is_inner_filler(data_bits, k) }

  from_first = u64.max_value() <<% data_bits.trailing_zeros()
  up_to_last = u64.max_value() >> data_bits.leading_zeros()
  ~data_bits & from_first & up_to_last
}

// Returns the bits that begin `size` set bits in a row. Each round doubles the length that's been
// checked, so short runs vanish in at most six rounds, however many of them there are.
inline fn long_run_bits(bits: u64, size: Positive) -> u64 {
  require size <= word_size
  claim every k in 0..64 { has_bit(result, k) == are_set(bits, k, k + size) }

  var found = bits, checked = 1
  while checked < size {
    step = min(checked, size - checked)

    found &= found >> step
    checked += step
  }

  found
}
