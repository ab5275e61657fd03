// What the bytes of CompactSpans hold, bit by bit.
part of compact_spans

spec fn bit(bytes: [u8], position: Int) -> Bool {
  opaque
  0 <= position < 8 * bytes.size and has_bit(bytes[position / 8], position % 8)
}

spec fn have_same_bits(bytes: [u8], others: [u8], count: Int) -> Bool {
  every position in 0..count { bit(bytes, position) == bit(others, position) }
}

spec fn hold_field(bytes: [u8], position: Int, width: Width, value: u64) -> Bool {
  value >> width == 0
    and every at in position..position + width { bit(bytes, at) == has_bit(value, at - position) }
}

spec fn end_before(spans: [Span], index: Int, start: Int) -> Int {
  if 0 < index <= spans.size { spans[index - 1].end } else { start }
}

spec fn distance(spans: [Span], index: Int, start: Int) -> Int {
  require 0 <= index < spans.size

  spans[index].start - end_before(spans, index, start)
}

spec fn hold_span(
  bytes: [u8],
  position: Int,
  distance: Int,
  size: Int,
  distance_width: Width,
  size_width: Width,
) -> Bool {
  0 <= distance < 1 << 56
    and 0 < size <= 1 << 56
    and hold_field(bytes, position, distance_width, u64(distance))
    and hold_field(bytes, position + distance_width, size_width, u64(size - 1))
}

// Whether `bytes` begin with the fields of the first `count` spans.
spec fn hold_spans(
  bytes: [u8],
  spans: [Span],
  count: Int,
  start: Int,
  distance_width: Width,
  size_width: Width,
) -> Bool {
  count <= spans.size and every i in 0..count {
    position = i * (distance_width + size_width)
    hold_span(
      bytes,
      position,
      distance(spans, i, start),
      spans[i].size(),
      distance_width,
      size_width,
    )
  }
}

spec fn BitWriter.position(self) -> Int { 8 * @at + @partial_width }

spec fn BitWriter.matches(self, bytes: [u8]) -> Bool {
  hold_field(bytes, 8 * @at, @partial_width, @partial)
}

proof fn word_has_bit(bytes: [u8], at: Int, k: Int) {
  require 0 <= at, at + 8 <= bytes.size, 0 <= k < 64
  claim has_bit(bytes.load_le64(at), k) == bit(bytes, 8 * at + k)
}

proof fn field_reads_back(bytes: [u8], position: Int, width: Width, value: u64) {
  require 0 <= position
  claim if position / 8 + 8 <= bytes.size and hold_field(bytes, position, width, value) {
    (bytes.load_le64(position / 8) >> (position % 8)) & ((u64(1) << width) - 1) == value
  } by {
    word = bytes.load_le64(position / 8)
    prove every k in 0..width { has_bit(word, position % 8 + k) == has_bit(value, k) } by {
      word_has_bit(bytes, position / 8, position % 8 + k)
    }
  }
}

proof fn one_more_span(
  before: [u8],
  bytes: [u8],
  spans: [Span],
  count: Int,
  start: Int,
  distance_width: Width,
  size_width: Width,
) {
  spec stride = distance_width + size_width

  require 0 <= count, hold_spans(before, spans, count, start, distance_width, size_width)
  require have_same_bits(bytes, before, count * stride)

  claim hold_spans(bytes, spans, count, start, distance_width, size_width)
}
