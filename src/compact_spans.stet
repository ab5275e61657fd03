// Keeps spans in a few bytes each, since a file can have millions of runs.
import ./span { Span, are_in_order }

part proofs/compact_spans

// A number of bits. Neither a distance to a span nor its size less one can reach 2^56.
type Width = Int where 0 <= it <= 56

// Each span is two fields: its distance from the span before, and its size less one. Each kind of
// field has as many bits as its largest value needs. The first distance is counted from `start`.
pub type CompactSpans {
  start: Size,
  pub readonly count: Size,
  distance_width: Width,
  size_width: Width,
  bytes: List<u8>,  // the fields, and eight more bytes so that any field can be read as a word
  pub readonly spans: ProofOnly<List<Span>>,
}
  claim @count == @spans.size
  claim hold_spans(@bytes, @spans, @count, @start, @distance_width, @size_width)

// `spans` have to be in order.
pub fn CompactSpans.of(spans: [Span]) -> CompactSpans {
  claim result.spans == spans

  start = spans.first()?.start else 0
  var distance_bits: u64 = 0, size_bits: u64 = 0, at = start
  for index, span in spans {
    invariant at == end_before(spans, index, start)
    invariant every i in 0..index {
      0 <= distance(spans, i, start) <= distance_bits and spans[i].size() - 1 <= size_bits
    }

    distance_bits |= u64(span.start - at)
    size_bits |= u64(span.size() - 1)
    at = span.end
  }

  distance_width: Width = distance_bits.bit_width()
  size_width: Width = size_bits.bit_width()
  var bytes = List.filled(spans.size * (distance_width + size_width) / 8 + 8, u8(0))
  var writer = BitWriter {}
  at = start
  for index, span in spans {
    invariant at == end_before(spans, index, start)
    invariant writer.position() == index * (distance_width + size_width) and writer.matches(bytes)

    spec before = bytes
    writer.put(edit bytes, u64(span.start - at), distance_width)
    writer.put(edit bytes, u64(span.size() - 1), size_width)
    proof one_more_span(before, bytes, spans, index, start, distance_width, size_width)
    at = span.end
  }

  CompactSpans {
    start,
    count: spans.size,
    distance_width,
    size_width,
    bytes,
    spans: proof_only(spans),
  }
}

// Adds the spans to the end of `spans`.
pub fn CompactSpans.append_to(self, edit spans: List<Span>) {
  claim spans == old spans + @spans

  var at = @start
  for index in 0..@count {
    invariant at == end_before(@spans, index, @start) and spans == old spans + @spans[..index]

    position = index * (@distance_width + @size_width)
    start = at + @field(position, @distance_width)
    at = start + @field(position + @distance_width, @size_width) + 1
    spans.push(Span { start, end: at })
  }
}

// Returns the field that begins `position` bits into the bytes.
inline fn CompactSpans.field(self, position: Size, width: Width) -> Size {
  claim every value: u64 {
    if hold_field(@bytes, position, width, value) { result == value }
  } by {
    field_reads_back(@bytes, position, width, value)
  }

  Int((@bytes.load_le64(position / 8) >> (position % 8)) & ((u64(1) << width) - 1))
}

type BitCount = Int where 0 <= it < 8

// `partial` has the `partial_width` bits that have been put in the byte at `at`.
type BitWriter { at: Size = 0, partial: u64 = 0, partial_width: BitCount = 0 }

inline fn BitWriter.put(edit self, edit bytes: [u8], field: u64, width: Width) {
  proved require @matches(bytes) and field >> width == 0
  claim @matches(bytes) and @position() == old @position() + width
  claim hold_field(bytes, old @position(), width, field)
  claim have_same_bits(bytes, old bytes, old @position())

  word = @partial | (field << @partial_width)
  bytes.store_le64(@at, word)
  prove every k in 0..64 { bit(bytes, 8 * @at + k) == has_bit(word, k) }

  word_width = @partial_width + width
  @at += word_width / 8
  @partial = word >> (word_width / 8 * 8)
  @partial_width = word_width % 8
}
