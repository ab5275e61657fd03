// Reads a large file without holding it in memory.
import io
import ./span { Positive, Span }

// How the reading is divided. A core takes one job at a time, and reads it through a buffer that's
// small enough to still be in that core's cache when it's scanned.
pub data Division { job_size: Positive = 4 << 20, buffer_size: Positive = 256 << 10 }

// Returns a buffer to read `span` through.
pub fn buffer_for(span: Span, buffer_size: Positive) -> List<u8> {
  List.filled(min(buffer_size, span.size()), u8(0))
}

// Reads the bytes at `at` into `chunk`, and fails if the file ends first.
pub fn read_chunk(file: io.File, at: Size, edit chunk: [u8]) {
  if file.read_at(at, edit chunk) < chunk.size { fail file.error(:changed) }
}

// Buffers at least `size` bytes, unless the file ends first, and returns how many are buffered.
pub fn buffer_more(edit input: io.Reader, size: Size) -> Size {
  // A Reader calls a file busy if it has become shorter.
  input.fill(size) catch io.Error { reason: :busy, .. } { fail changed(input) }
}

pub fn changed(input: io.Reader) -> io.Error { io.Error { path: input.name, reason: :changed } }
