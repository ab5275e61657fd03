// Ranges of bytes in a file.

pub type Positive = Size where it > 0

// The bytes from `start` up to `end`, which is left out. A span is never empty.
pub data Span { start: Size, end: Size } where start < end

pub fn Span.size(self) -> Positive { @end - @start }

// The span from `start` up to `end`, or nothing if that would be empty.
pub spec fn between(start: Size, end: Size) -> [Span] {
  if start < end { [Span { start, end }] } else { [] }
}

pub spec fn size_of(spans: [Span]) -> Int { spans.sum(span => span.end - span.start) }

// Whether the byte at `at` is in one of `spans`.
pub spec fn covers(spans: [Span], at: Int) -> Bool {
  any span in spans { span.start <= at < span.end }
}

pub spec fn ends_one_of(spans: [Span], at: Int) -> Bool {
  any span in spans { span.end == at }
}

// Whether each span comes after those before it. They may touch.
pub spec fn are_in_order(spans: [Span]) -> Bool {
  every j in 0..spans.size {
    every i in 0..j { spans[i].end <= spans[j].start }
  }
}

pub spec fn are_aligned(spans: [Span], block_size: Positive) -> Bool {
  every span in spans { span.start % block_size == 0 }
}

pub spec fn are_within(spans: [Span], start: Int, end: Int) -> Bool {
  every span in spans { start <= span.start and span.end <= end }
}

// Returns what `spans` leave out of the bytes from `start` up to `end`.
pub fn complement(spans: [Span], start: Size, end: Size) -> List<Span> {
  proved require are_in_order(spans) and are_within(spans, start, end)
  claim are_in_order(result) and are_within(result, start, end)
  claim every at in start..end { covers(result, at) != covers(spans, at) }

  var rest = List<Span>(), at = start
  for index, span in spans {
    invariant at == if index == 0 { start } else { spans[index - 1].end }
    invariant every byte in start..at { covers(rest, byte) != covers(spans, byte) }

    if at < span.start { rest.push(Span { start: at, end: span.start }) }
    at = span.end
  }

  if at < end { rest.push(Span { start: at, end }) }
  rest
}

expect complement([], 0, 0) == []
expect complement([Span { start: 0, end: 2 }], 0, 3) == [Span { start: 2, end: 3 }]
expect complement([Span { start: 1, end: 3 }], 0, 3) == [Span { start: 0, end: 1 }]
expect complement([Span { start: 2, end: 3 }], 1, 3) == [Span { start: 1, end: 2 }]

// Returns the parts of `spans` that `others` cover too.
pub fn intersection(spans: [Span], others: [Span]) -> List<Span> {
  proved require are_in_order(spans) and are_in_order(others)
  claim are_in_order(result)
  claim every at: Size {
    covers(result, at) == (covers(spans, at) and covers(others, at))
  }

  var shared = List<Span>()
  for span in spans { add_overlaps(edit shared, span, others) }

  shared
}

inline fn add_overlaps(edit shared: List<Span>, span: Span, others: [Span]) {
  proved require are_in_order(others) and are_in_order(shared) and are_within(shared, 0, span.start)
  claim are_in_order(shared) and are_within(shared, 0, span.end)
  claim every at: Size {
    covers(shared, at)
      == (covers(old shared, at) or (span.start <= at < span.end and covers(others, at)))
  }

  first = others.partition_point(other => other.end <= span.start)
  for index in first..others.size {
    invariant are_within(shared, 0, if index == first { span.start } else { others[index - 1].end })
    invariant every at: Size {
      covers(shared, at)
        == (covers(old shared, at) or (span.start <= at < span.end and covers(others[..index], at)))
    }

    other = others[index]
    if other.start >= span.end { break }
    shared.push(Span { start: max(span.start, other.start), end: min(span.end, other.end) })
  }
}

expect intersection([Span { start: 2, end: 4 }], [Span { start: 0, end: 2 }]) == []
expect intersection([Span { start: 2, end: 4 }], [Span { start: 4, end: 6 }]) == []

expect intersection(
  [Span { start: 2, end: 9 }],
  [Span { start: 0, end: 3 }, Span { start: 5, end: 7 }],
) == [Span { start: 2, end: 3 }, Span { start: 5, end: 7 }]
