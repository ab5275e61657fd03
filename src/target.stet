// Decides whether a file that exists can become a copy of the original, and then makes it one.
import cores
import grants
import io
import ./copying
import ./holes
import ./loads { Load, Loader }
import ./plain { is_data }
import ./planned { Planned }
import ./reading { Division }
import ./scan
import ./source { Source, SourceKind }
import ./span { Positive, Span, are_in_order, covers }

// Why a target was left as it was.
pub type Refusal =
  | is_source(SourceKind)
  | wrong_size(size: Size, needed: Size)
  | not_prefilled(offset: Size)

pub Refusal is Shown {
  fn text(self) -> LogLine {
    match self {
      :is_source(:original) => "the target is the original itself"
      :is_source(:pack) => "the target is the pack itself"
      :wrong_size(size, needed) => "the target has {size} bytes, but the original has {needed}"
      :not_prefilled(offset) =>
        "the target isn't prefilled: offset {offset} doesn't hold the filler"
    }
  }
}

// Opens a file that can become a copy of an original of `needed` bytes, and waits for any other run
// that's writing it.
pub fn open(path: Path, source: Source, needed: Size) -> io.File {
  // It makes no file, and changes none.
  claim never uses files except [files.read, io.open_to_write, io.File.lock]
  claim before io.open_to_write(_, create, _) { not create }

  // What it accepts is a regular file of the original's size, isn't the source, and is locked.
  claim if succeeds {
    result.name == path.display() and are_two_files(result, source.file)
  }

  claim if succeeds {
    any io.File.size(file) returned size { file.name == result.name and size == needed }
  }

  claim if succeeds {
    any io.File.lock(file, _, shared) returned _ { file.name == result.name and not shared }
  }

  target = io.open_to_write(path, create: false)
  stat = target.stat()
  if stat.kind is not :file { fail target.error(:not_file) }
  if stat.is_same_file(source.file.stat()) { fail Refusal.is_source(source.kind) }

  target.lock()
  size = target.size()
  if size != needed { fail Refusal.wrong_size(size, needed) }
  target
}

spec fn are_two_files(target: io.File, source: io.File) -> Bool {
  any io.File.stat(first) returned stat {
    first.name == target.name and stat.kind is :file and any io.File.stat(second) returned other {
      second.name == source.name and not stat.is_same_file(other)
    }
  }
}

// Makes a copy in `file`, which `open` returned for `path`. Fails if the source has changed.
pub fn carry_out<P: Planned>(
  file: io.File,
  path: Path,
  source: Source,
  planned: P,
  filler: u8,
  is_trusted: Bool,
) {
  // Only that file is written, and only once it has been checked for this filler and this plan.
  claim never uses files except [files.read, copying.apply, io.sync_parent]
  claim before copying.apply<P>(to, from, applied, _) {
    to.name == file.name and from.name == source.file.name and identical(applied, planned)
  }

  claim before copying.apply(_, _, _, _) {
    is_trusted or any check_prefilled<P>(checked, _, byte, wanted, _) returned _ {
      checked.name == file.name and byte == filler and identical(wanted, planned)
    }
  }

  claim if succeeds { copying.apply returned _ }

  if not is_trusted {
    check_prefilled(file, grants.readable(path), filler, planned)
  }

  check_in_place(file.stat(), path, planned.file_size())
  copying.apply(file, source.file, planned)
  io.sync_parent(path)  // Whoever made the target may not have synced its name.
  check_in_place(file.stat(), path, planned.file_size())
  source.check_unchanged()
}

// Fails unless `path` still leads to the file that `target` describes, and that has `size` bytes.
// The lock only keeps out programs that ask for it, so another may have moved the file, or changed
// its size.
pub fn check_in_place(target: io.Stat, path: Path, size: Size) {
  found = io.stat(path) else fail io.error(path, :missing)
  if not found.is_same_file(target) or found.size != size { fail io.error(path, :changed) }
}

// Fails unless `target` holds only filler in the plan's gaps. What the plan overwrites can hold
// anything, so a copy that was interrupted can be finished.
fn check_prefilled(
  target: io.File,
  place: grants.Readable,
  filler: u8,
  planned: any Planned,
  division: Division = Division {},
) {
  // A hole is prefilled already if the filler is zero.
  size = planned.file_size()
  known = if filler == 0 { holes.in_file(target, place, size) } else { [] }
  unknown = span.complement(known, 0, size)
  _ = cores.fold_stream(
    Checklist { unknown, loader: Loader.new([], division.job_size) },
    (edit checklist) => checklist.next(planned),
    :in_order,
    0,
    load => first_stray(target, load, filler, division.buffer_size),
    (edit _, take stray) => if stray is some(offset) { fail Refusal.not_prefilled(offset) },
  )
}

// Goes through the parts of the gaps that are `unknown`, and so have to be read.
type Checklist { unknown: List<Span>, loader: Loader, next_batch: Size = 0 }
  claim are_in_order(@unknown)

// Whether the byte at `at` has yet to be given out.
spec fn Checklist.is_due(self, planned: any Planned, at: Int) -> Bool {
  count = planned.batch_count()
  covers(@loader.left(), at)
    or (planned.planned_end(@next_batch) <= at < planned.planned_end(count)
      and not covers(planned.planned_writes(count), at)
      and covers(@unknown, at))
}

fn Checklist.next(edit self, planned: any Planned) -> Load? {
  // No byte is passed over, in any stage, and the loads don't end while one is due.
  claim every at: Size {
    if (old self).is_due(planned, at) {
      result is some(load) and (covers(load.spans, at) or @is_due(planned, at))
    }
  }

  loop {
    invariant every at: Size { not (old self).is_due(planned, at) or @is_due(planned, at) }

    if @loader.next() is some(load) { return load }
    if @next_batch == planned.batch_count() { return none }
    @loader =
      Loader.new(span.intersection(planned.plan(@next_batch, 1).gaps(), @unknown), @loader.size)
    @next_batch += 1
  }
}

// Returns the offset of the first byte in the load's gaps that isn't filler.
fn first_stray(target: io.File, load: Load, filler: u8, buffer_size: Positive) -> Size? {
  claim never uses files except [files.read]
  claim every contents: List<u8> {
    if succeeds and io.holds(target.name, contents) {
      are_blank(load.spans, contents, filler, result else load.window.end)
        and (result is not some(at) or (covers(load.spans, at) and is_data(contents, filler, at)))
    }
  }

  var buffer = reading.buffer_for(load.window, buffer_size), at = load.window.start
  while at < load.window.end {
    invariant every contents: List<u8> {
      if io.holds(target.name, contents) { are_blank(load.spans, contents, filler, at) }
    }

    size = min(buffer.size, load.window.end - at)
    reading.read_chunk(target, at, edit buffer[..size])
    if stray_in_chunk(buffer[..size], at, load.spans, filler) is some(offset) { return offset }
    at += size
  }

  none
}

// The same, for the `bytes` that the target has at `start`.
fn stray_in_chunk(bytes: [u8], start: Size, gaps: [Span], filler: u8) -> Size? {
  proved require are_in_order(gaps)
  claim every at in start..(result else start + bytes.size) {
    not covers(gaps, at) or not is_data(bytes, filler, at - start)
  }

  claim if result is some(at) { covers(gaps, at) and is_data(bytes, filler, at - start) }

  // A fresh target has no data between its gaps either, so they needn't be picked out.
  if scan.find_data(bytes, filler) is none { return none }
  here = span.intersection([Span { start, end: start + bytes.size }], gaps)
  for done, gap in here {
    invariant every at in start..start + bytes.size {
      not covers(here[..done], at) or not is_data(bytes, filler, at - start)
    }

    if scan.find_data(bytes[gap.start - start..gap.end - start], filler) is some(index) {
      return gap.start + index
    }
  }

  none
}

// Whether `contents` has only filler in the `gaps`, up to `end`.
spec fn are_blank(gaps: [Span], contents: [u8], filler: u8, end: Int) -> Bool {
  every at in 0..end { not covers(gaps, at) or not is_data(contents, filler, at) }
}
