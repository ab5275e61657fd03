// Ranges of bytes in a file.

pub type Positive = Size where it > 0

// The bytes from `start` up to `end`, which is left out. A span is never empty.
pub data Span { start: Size, end: Size } where start < end

pub fn Span.size(self) -> Positive { @end - @start }

// Cuts the span into pieces of `size` bytes. The last one may be shorter.
pub fn Span.pieces(self, size: Positive) -> List<Span> {
  var pieces = List<Span>()
  for start in @start..@end by size { pieces.push(Span { start, end: min(start + size, @end) }) }
  pieces
}

expect Span { start: 3, end: 8 }.pieces(4) == [Span { start: 3, end: 7 }, Span { start: 7, end: 8 }]
expect Span { start: 3, end: 7 }.pieces(4) == [Span { start: 3, end: 7 }]
