// Carries out a plan on a prefilled file.
import cores
import io
import ./holes
import ./reading { Division }
import ./scan
import ./span { Positive, Span }

// Why a target was left as it was.
pub type Refusal = is_source | wrong_size(size: Size, needed: Size) | not_prefilled(offset: Size)

pub Refusal is Shown {
  fn text(self) -> LogLine {
    match self {
      :is_source => "the target is the original itself"
      :wrong_size(size, needed) => "the target has {size} bytes, but the original has {needed}"
      :not_prefilled(offset) =>
        "the target isn't prefilled: offset {offset} doesn't hold the filler"
    }
  }
}

// Opens a file that can become a copy of `source`, and waits for any other run that's writing it.
pub fn open(path: Path, source: io.File) -> io.File {
  target = io.open_to_write(path, create: false)
  stat = target.stat()
  if stat.kind is not :file { fail target.error(:not_file) }
  if stat.is_same_file(source.stat()) { fail Refusal.is_source }

  target.lock()
  (size, needed) = (target.size(), source.size())
  if size != needed { fail Refusal.wrong_size(size, needed) }
  target
}

// Fails unless `target` holds only filler in `gaps`. What the plan overwrites can hold anything, so
// a copy that was interrupted can be finished.
pub fn check_prefilled(
  target: io.File,
  gaps: [Span],
  filler: u8,
  division: Division = Division {},
) {
  // A hole is prefilled already if the filler is zero.
  size = target.size()
  unknown = span.complement(if filler == 0 { holes.in_file(target, size) } else { [] }, size)
  jobs = span.intersection(gaps, unknown).flat_map(gap => gap.pieces(division.job_size))
  _ = cores.map(jobs, job => {
    reading.each_chunk(target, job, division.buffer_size, (at, bytes) => {
      if scan.find_data(bytes, filler) is some(index) { fail Refusal.not_prefilled(at + index) }
    })
  })
}

// Copies each of `writes` from `source` to `target`, and syncs it. A long write is made in pieces
// of about `piece_size` bytes, which are whole blocks so that each of them is aligned too.
pub fn apply(
  target: io.File,
  source: io.File,
  writes: [Span],
  block_size: Positive,
  piece_size: Positive = 1 << 20,
) {
  require every write in writes { write.start % block_size == 0 }

  // What reaches the disk is aligned too, and a success has been synced.
  claim before io.File.write_at(_, at, _) { at % block_size == 0 }
  claim if succeeds { io.File.sync returned _ }

  aligned_size = max(piece_size - piece_size % block_size, block_size)
  for write in writes {
    reading.each_chunk(source, write, aligned_size, (at, bytes) => target.write_at(at, bytes))
  }

  target.sync()
}
