// Carries out a plan on a prefilled file.
import io
import ./reading
import ./span { Positive, Span }

// Why a target was left as it was.
pub type Refusal = is_source | wrong_size(size: Size, needed: Size)

pub Refusal is Shown {
  fn text(self) -> LogLine {
    match self {
      :is_source => "the target is the original itself"
      :wrong_size(size, needed) => "the target has {size} bytes, but the original has {needed}"
    }
  }
}

// Opens a file that can become a copy of `source`, and waits for any other run that's writing it.
pub fn open(path: Path, source: io.File) -> io.File {
  target = io.open_to_write(path, create: false)
  stat = target.stat()
  if stat.kind is not :file { fail target.error(:not_file) }
  if stat.is_same_file(source.stat()) { fail Refusal.is_source }

  target.lock()
  (size, needed) = (target.size(), source.size())
  if size != needed { fail Refusal.wrong_size(size, needed) }
  target
}

// Copies each of `writes` from `source` to `target`, and syncs it. A long write is made in pieces
// of about `piece_size` bytes, which are whole blocks so that each of them is aligned too.
pub fn apply(
  target: io.File,
  source: io.File,
  writes: [Span],
  block_size: Positive,
  piece_size: Positive = 1 << 20,
) {
  aligned_size = max(piece_size - piece_size % block_size, block_size)
  for write in writes {
    reading.each_chunk(source, write, aligned_size, (at, bytes) => target.write_at(at, bytes))
  }

  target.sync()
}
