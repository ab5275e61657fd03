// Ranges of bytes in a file.

pub type Positive = Size where it > 0

// The bytes from `start` up to `end`, which is left out. A span is never empty.
pub data Span { start: Size, end: Size } where start < end

pub fn Span.size(self) -> Positive { @end - @start }

// The span from `start` up to `end`, or nothing if that would be empty.
pub spec fn between(start: Size, end: Size) -> [Span] {
  if start < end { [Span { start, end }] } else { [] }
}

// Whether the byte at `at` is in one of `spans`.
pub spec fn covers(spans: [Span], at: Int) -> Bool {
  any span in spans { span.start <= at < span.end }
}

// Whether each span comes after those before it. They may touch.
pub spec fn are_in_order(spans: [Span]) -> Bool {
  every j in 0..spans.size {
    every i in 0..j { spans[i].end <= spans[j].start }
  }
}

pub spec fn are_within(spans: [Span], start: Int, end: Int) -> Bool {
  every span in spans { start <= span.start and span.end <= end }
}

// Returns what `spans` leave out of the bytes from `start` up to `end`. They have to be in order.
pub fn complement(spans: [Span], start: Size, end: Size) -> List<Span> {
  var rest = List<Span>(), at = start
  for span in spans {
    if at < span.start { rest.push(Span { start: at, end: span.start }) }
    at = span.end
  }

  if at < end { rest.push(Span { start: at, end }) }
  rest
}

expect complement([], 0, 0) == []
expect complement([Span { start: 0, end: 2 }], 0, 3) == [Span { start: 2, end: 3 }]
expect complement([Span { start: 1, end: 3 }], 0, 3) == [Span { start: 0, end: 1 }]
expect complement([Span { start: 2, end: 3 }], 1, 3) == [Span { start: 1, end: 2 }]

// Returns the parts of `spans` that `others` cover too. Both have to be in order.
pub fn intersection(spans: [Span], others: [Span]) -> List<Span> {
  var shared = List<Span>()
  for span in spans {
    for other in others[others.partition_point(other => other.end <= span.start)..] {
      if other.start >= span.end { break }
      shared.push(Span { start: max(span.start, other.start), end: min(span.end, other.end) })
    }
  }

  shared
}

expect intersection([Span { start: 2, end: 4 }], [Span { start: 0, end: 2 }]) == []
expect intersection([Span { start: 2, end: 4 }], [Span { start: 4, end: 6 }]) == []

expect intersection(
  [Span { start: 2, end: 9 }],
  [Span { start: 0, end: 3 }, Span { start: 5, end: 7 }],
) == [Span { start: 2, end: 3 }, Span { start: 5, end: 7 }]
