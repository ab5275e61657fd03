// Ranges of bytes in a file.

pub type Positive = Size where it > 0

// The bytes from `start` up to `end`, which is left out. A span is never empty.
pub data Span { start: Size, end: Size } where start < end

pub fn Span.size(self) -> Positive { @end - @start }
