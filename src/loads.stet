// Shares out spans among the cores, in loads that are each read at once.
import ./span { Positive, Span, are_aligned, are_in_order, are_within, covers, ends_one_of }

// Reading through a shorter distance than this is quicker than starting another read.
const near = 4096

// Spans that are close together, in order, and the part of the file from the first to the last.
// `first_index` says which of the Loader's spans the first one is, or was cut from.
pub type Load {
  pub readonly window: Span,
  pub readonly spans: List<Span>,
  pub readonly first_index: Size,
}
  claim are_in_order(@spans) and are_within(@spans, @window.start, @window.end)

// Divides spans into loads. A long span is cut at multiples of `size` from its start.
pub type Loader {
  spans: List<Span>,
  next_span: Size = 0,
  pub readonly block_size: Positive,
  pub readonly size: Positive,                // the most bytes in a load's window
  pub readonly uncut: ProofOnly<List<Span>>,  // the spans that it was given
}
  claim @spans.size == @uncut.size and are_cut_from(@spans, @uncut, 0)
  claim every index, span in @spans { span.end == @uncut[index].end }
  claim @next_span <= @spans.size and are_in_order(@spans)
  claim @size % @block_size == 0 and are_aligned(@spans, @block_size)

// The loads' windows have at most `size` bytes, or one block if that's larger.
pub fn Loader.new(take spans: List<Span>, size: Positive, block_size: Positive = 1) -> Loader {
  proved require are_in_order(spans) and are_aligned(spans, block_size)
  claim result.left() == spans and result.size <= max(size, block_size)
  claim result.uncut == spans

  spec given = spans
  Loader {
    spans,
    block_size,
    size: max(size - size % block_size, block_size),
    uncut: proof_only(given),
  }
}

// Whether each piece is part of one of the `spans`, from `first` on.
pub spec fn are_cut_from(pieces: [Span], spans: [Span], first: Size) -> Bool {
  first + pieces.size <= spans.size and every index, piece in pieces {
    spans[first + index].start <= piece.start and piece.end <= spans[first + index].end
  }
}

// What no load has taken yet.
pub spec fn Loader.left(self) -> [Span] { @spans[@next_span..] }

// Returns the next load, or none after the last.
pub fn Loader.next(edit self) -> Load? {
  claim (result is none) == (old self).left().is_empty()
  claim if result is none { @left().is_empty() }

  // No byte is lost, made up or loaded twice.
  claim if result is some(load) {
    every at: Size {
      covers((old self).left(), at) == (covers(load.spans, at) or covers(@left(), at))
    }
  }

  claim if result is some(load) {
    every span in @left() { span.start >= load.window.end }
  }

  // Each piece of a long span starts on a block boundary too.
  claim if result is some(load) {
    are_aligned(load.spans, @block_size)
      and not load.spans.is_empty()
      and load.window.size() <= @size
  }

  // And each but the last ends on one.
  claim if result is some(load) {
    every span in load.spans { span.end % @block_size == 0 or ends_one_of(@uncut, span.end) }
  }

  claim @uncut == old @uncut
  claim if result is some(load) { are_cut_from(load.spans, @uncut, load.first_index) }

  first_index = @next_span
  first = try @spans.get(first_index)
  if first.size() > @size {
    window = Span { start: first.start, end: first.start + @size }
    @spans[@next_span] = Span { start: window.end, end: first.end }
    return Load { window, spans: [window], first_index }
  }

  var end = first.end, count = 1
  for span in @spans[@next_span + 1..] {
    if span.start - end >= near or span.end - first.start > @size { break }
    end = span.end
    count += 1
  }

  spans = copy @spans[@next_span..@next_span + count]
  @next_span += count
  Load { window: Span { start: first.start, end }, spans, first_index }
}
