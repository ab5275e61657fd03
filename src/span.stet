// Ranges of bytes in a file.

pub type Positive = Size where it > 0

// The bytes from `start` up to `end`, which is left out. A span is never empty.
pub data Span { start: Size, end: Size } where start < end

pub fn Span.size(self) -> Positive { @end - @start }

// Cuts the span into pieces of `size` bytes. The last one may be shorter.
pub fn Span.pieces(self, size: Positive) -> List<Span> {
  var pieces = List<Span>()
  for start in @start..@end by size { pieces.push(Span { start, end: min(start + size, @end) }) }
  pieces
}

expect Span { start: 3, end: 8 }.pieces(4) == [Span { start: 3, end: 7 }, Span { start: 7, end: 8 }]
expect Span { start: 3, end: 7 }.pieces(4) == [Span { start: 3, end: 7 }]

// Returns the parts of a file that `spans` leave out. They have to be in order.
pub fn complement(spans: [Span], file_size: Size) -> List<Span> {
  var rest = List<Span>(), at: Size = 0
  for span in spans {
    if at < span.start { rest.push(Span { start: at, end: span.start }) }
    at = span.end
  }

  if at < file_size { rest.push(Span { start: at, end: file_size }) }
  rest
}

expect complement([], 0) == []
expect complement([Span { start: 0, end: 2 }], 3) == [Span { start: 2, end: 3 }]
expect complement([Span { start: 1, end: 3 }], 3) == [Span { start: 0, end: 1 }]

// Returns the parts of `spans` that `others` cover too. Both have to be in order.
pub fn intersection(spans: [Span], others: [Span]) -> List<Span> {
  var shared = List<Span>()
  for span in spans {
    for other in others[others.partition_point(other => other.end <= span.start)..] {
      if other.start >= span.end { break }
      shared.push(Span { start: max(span.start, other.start), end: min(span.end, other.end) })
    }
  }

  shared
}

expect intersection([Span { start: 2, end: 4 }], [Span { start: 0, end: 2 }]) == []
expect intersection([Span { start: 2, end: 4 }], [Span { start: 4, end: 6 }]) == []

expect intersection(
  [Span { start: 2, end: 9 }],
  [Span { start: 0, end: 3 }, Span { start: 5, end: 7 }],
) == [Span { start: 2, end: 3 }, Span { start: 5, end: 7 }]
