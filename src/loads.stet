// Shares out the spans of a survey's batches among the cores, in loads that are each read at once.
import ./span { Positive, Span }

// Reading through a shorter distance than this is quicker than starting another read.
const near = 4096

// Spans that are close together, in order, and the part of the file from the first to the last.
pub data Load { window: Span, spans: List<Span> }

// Divides the spans of `batch_count` batches into loads, whose windows have at most `size` bytes.
// A longer span is cut at multiples of `size` from its start.
pub type Loader {
  batch_count: Size,
  size: Positive,
  next_batch: Size = 0,
  spans: List<Span> = [],  // the latest batch's
  next_span: Size = 0,
}

pub fn Loader.new(batch_count: Size, size: Positive) -> Loader { Loader { batch_count, size } }

// Returns the next load, or none after the last. `spans_of` gives a batch's spans, in order.
pub fn Loader.next(edit self, spans_of: fn(Size) -> List<Span>) -> Load? {
  while @next_span == @spans.size {
    if @next_batch == @batch_count { return none }
    @spans = spans_of(@next_batch)
    @next_batch += 1
    @next_span = 0
  }

  first = @spans[@next_span]
  if first.size() > @size {
    window = Span { start: first.start, end: first.start + @size }
    @spans[@next_span] = Span { start: window.end, end: first.end }
    return Load { window, spans: [window] }
  }

  var end = first.end, count = 1
  for span in @spans[@next_span + 1..] {
    if span.start - end >= near or span.end - first.start > @size { break }
    end = span.end
    count += 1
  }

  spans = copy @spans[@next_span..@next_span + count]
  @next_span += count
  Load { window: Span { start: first.start, end }, spans }
}
