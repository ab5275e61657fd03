// Reads parts of a large file without holding it in memory.
import io
import ./span { Positive, Span }

// How the reading is divided. A core takes one job at a time, and reads it through a buffer that's
// small enough to still be in that core's cache when it's scanned.
pub data Division { job_size: Positive = 4 << 20, buffer_size: Positive = 256 << 10 }

// Passes `visit` each chunk of `span` in order, with its offset in the file.
pub fn each_chunk<E>(
  file: io.File,
  span: Span,
  buffer_size: Positive,
  visit: fn(Size, [u8]) fails E | io.Error,
) {
  var buffer = List.filled(min(buffer_size, span.size()), u8(0))
  for at in span.start..span.end by buffer_size {
    size = min(buffer.size, span.end - at)
    if file.read_at(at, edit buffer[..size]) < size { fail file.error(:changed) }
    visit(at, buffer[..size])
  }
}
