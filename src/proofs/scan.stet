// How each step of the vector scan compares with the plain one.
part of scan

spec fn Finder.is_data(self, at: Int) -> Bool { plain.is_data(@bytes, @filler, at) }

spec fn Finder.plain_start(self, end: Size) -> Size { plain.run_start(@bytes, @filler, end) }

spec fn Finder.plain_runs(self, end: Size) -> [Span] { inner_runs(@wanted, @bytes, @filler, end) }

spec fn Finder.is_set_up(self) -> Bool {
  @bytes.size <= @wanted.file_size and @wanted.has_none_inside_below(@min_size)
}

// Whether the finder is as a plain scan would leave it after `count` bytes.
spec fn Finder.is_at(self, count: Size) -> Bool {
  @run_start == @plain_start(count)
    and (@run_start == 0 or is_first_data(@bytes, @filler, @first_data))
    and @runs == @plain_runs(count)
}

// Whether `bits` say which of the 64 bytes at `at` are data.
spec fn Finder.has_word(self, at: Int, bits: u64) -> Bool {
  every byte in at..at + 64 { @is_data(byte) == has_bit(bits, byte - at) }
}

spec fn Finder.begins_long_run(self, at: Int) -> Bool {
  @is_data(at - 1) and plain.is_blank(@bytes, @filler, at, at + @min_size)
}

// The run from `start` to `end` if it's one to keep, and otherwise nothing.
spec fn Finder.kept(self, start: Size, end: Size) -> [Span] {
  if 0 < start and end - start >= @min_size and @wanted.includes(Span { start, end }) {
    [Span { start, end }]
  } else {
    []
  }
}

proof fn filler_changes_nothing(finder: Finder, start: Size, end: Size) {
  require start <= end, plain.is_blank(finder.bytes, finder.filler, start, end)
  claim finder.plain_start(end) == finder.plain_start(start)
  claim finder.plain_runs(end) == finder.plain_runs(start)

  if start < end { filler_changes_nothing(finder, start, end - 1) }
}

proof fn data_ends_a_run(finder: Finder, at: Size) {
  require finder.is_set_up(), finder.is_data(at)
  claim finder.plain_start(at + 1) == at + 1
  claim finder.plain_runs(at + 1) == finder.plain_runs(at) + finder.kept(finder.plain_start(at), at)
}

proof fn short_runs_change_nothing(finder: Finder, start: Size, end: Size) {
  require finder.is_set_up(), start <= end, finder.is_data(start - 1)
  require every at in start..end { not finder.begins_long_run(at) }
  claim finder.plain_runs(end) == finder.plain_runs(start)

  if start < end {
    short_runs_change_nothing(finder, start, end - 1)
    if finder.is_data(end - 1) { data_ends_a_run(finder, end - 1) }
  }
}

proof fn ends_of_bits(bits: u64) {
  require bits != 0
  claim 0 <= bits.trailing_zeros() < bits.bit_width() <= 64
  claim has_bit(bits, bits.trailing_zeros()) and has_bit(bits, bits.bit_width() - 1)
  claim every k in 0..64 {
    not has_bit(bits, k) or bits.trailing_zeros() <= k < bits.bit_width()
  }
}

// What the plain scan does up to a word's first byte of data, and after its last.
proof fn ends_of_word(finder: Finder, at: Size, bits: u64, end: Size) {
  require finder.is_set_up(), finder.has_word(at, bits), bits != 0
  require end == min(at + 64, finder.bytes.size)

  spec (first, after) = (at + bits.trailing_zeros(), at + bits.bit_width())
  claim first < after <= end and finder.is_data(first) and finder.is_data(after - 1)
  claim plain.is_blank(finder.bytes, finder.filler, at, first)
  claim finder.plain_runs(first + 1)
    == finder.plain_runs(at) + finder.kept(finder.plain_start(at), first)
  claim finder.plain_runs(end) == finder.plain_runs(after) and finder.plain_start(end) == after
  claim if finder.min_size > longest_inner_run {
    finder.plain_runs(after) == finder.plain_runs(first + 1)
  }

  ends_of_bits(bits)
  filler_changes_nothing(finder, at, first)
  data_ends_a_run(finder, first)
  filler_changes_nothing(finder, after, end)
  if finder.min_size > longest_inner_run { short_runs_change_nothing(finder, first + 1, after) }
}

// Bytes that come later don't change what the plain scan has found so far.
pub proof fn later_bytes_change_nothing(bytes: [u8], longer: [u8], filler: u8, count: Size) {
  require count <= bytes.size, bytes.is_prefix_of(longer)
  claim plain.run_start(longer, filler, count) == plain.run_start(bytes, filler, count)
  claim plain.ended_runs(longer, filler, count) == plain.ended_runs(bytes, filler, count)

  if count > 0 { later_bytes_change_nothing(bytes, longer, filler, count - 1) }
}

// Whether `run_ends` and `starts` are right for the word at `index` in the group at `at`.
spec fn Finder.has_noted(
  self,
  at: Size,
  words: [u64; 64],
  run_ends: u64,
  starts: [Int; 64],
  index: masks.Lane64,
) -> Bool {
  word_start = at + index * word_size
  word_start <= 1 << 56
    and if words[index] == 0 {
      not has_bit(run_ends, index)
    } else {
      starts[index] == @plain_start(word_start)
        and has_bit(run_ends, index)
          == (word_start + words[index].trailing_zeros() - starts[index] >= @min_size)
    }
}

spec fn Finder.has_group(self, at: Size, words: [u64; 64]) -> Bool {
  at + group_size <= @bytes.size
    and every index in 0..64 { @has_word(at + index * word_size, words[index]) }
}

proof fn empty_words_change_nothing(
  finder: Finder,
  at: Size,
  words: [u64; 64],
  from: Size,
  to: Size,
) {
  require finder.is_set_up(), finder.has_group(at, words), from <= to <= 64
  require every index in from..to { words[index] == 0 }
  claim finder.plain_start(at + to * word_size) == finder.plain_start(at + from * word_size)
  claim finder.plain_runs(at + to * word_size) == finder.plain_runs(at + from * word_size)

  if from < to {
    empty_words_change_nothing(finder, at, words, from, to - 1)
    filler_changes_nothing(finder, at + (to - 1) * word_size, at + to * word_size)
  }
}

proof fn words_without_ends_add_no_run(
  finder: Finder,
  at: Size,
  words: [u64; 64],
  run_ends: u64,
  starts: [Int; 64],
  from: Size,
  to: Size,
) {
  require finder.is_set_up(), finder.has_group(at, words), from <= to <= 64
  require finder.min_size > longest_inner_run
  require every index in 0..64 { finder.has_noted(at, words, run_ends, starts, index) }
  require every index in from..to { not has_bit(run_ends, index) }
  claim finder.plain_runs(at + to * word_size) == finder.plain_runs(at + from * word_size)

  if from < to {
    words_without_ends_add_no_run(finder, at, words, run_ends, starts, from, to - 1)
    if words[to - 1] == 0 {
      empty_words_change_nothing(finder, at, words, to - 1, to)
    } else {
      ends_of_word(finder, at + (to - 1) * word_size, words[to - 1], at + to * word_size)
    }
  }
}

// Whether `rest` has the bits of `bits` from `from` on.
spec fn is_rest(rest: u64, bits: u64, from: Int) -> Bool {
  0 <= from <= 64 and every k in 0..64 { has_bit(rest, k) == (k >= from and has_bit(bits, k)) }
}

proof fn zeros_have_no_inner_run(
  wanted: Wanted,
  bytes: [u8],
  filler: u8,
  start: Size,
  count: Size,
) {
  require count <= bytes.size
  require every at in 0..bytes.size {
    bytes[at] == if at < start { filler } else { 0 }
  }

  claim inner_runs(wanted, bytes, filler, count) == []
  claim plain.run_start(bytes, filler, count)
    == if filler == 0 or count <= start { 0 } else { count }

  if count > 0 {
    zeros_have_no_inner_run(wanted, bytes, filler, start, count - 1)
  }
}

spec fn are_set(bits: u64, start: Int, end: Int) -> Bool {
  every k in start..end { has_bit(bits, k) }
}

spec fn is_inner_filler(data_bits: u64, k: Int) -> Bool {
  data_bits.trailing_zeros() < k < data_bits.bit_width() and not has_bit(data_bits, k)
}

spec fn is_run_start(data_bits: u64, size: Int, start: Int) -> Bool {
  has_bit(data_bits, start - 1)
    and start < data_bits.bit_width()
    and every k in start..start + size { not has_bit(data_bits, k) }
}

proof fn run_in_bits(bits: u64, size: Positive, start: masks.Lane64) {
  require is_run_start(bits, size, start)

  spec end = start + (bits >> start).trailing_zeros()
  claim start + size <= end < bits.bit_width() and has_bit(bits, end)
  claim every k in start..end { not has_bit(bits, k) }

  prove end < bits.bit_width() and has_bit(bits, end) by bits
}

proof fn one_inner_run(finder: Finder, start: Size, end: Size) {
  require finder.is_set_up(), start < end, finder.is_data(start - 1), finder.is_data(end)
  require plain.is_blank(finder.bytes, finder.filler, start, end)
  claim finder.plain_runs(end + 1) == finder.plain_runs(start) + finder.kept(start, end)

  filler_changes_nothing(finder, start, end)
}
