// Makes a missing target. It's filled and written as a draft, and only then gets its name, so
// whenever a run stops, the target is either absent or a complete copy.
import io
import ./copying
import ./drafts { Draft }
import ./planned { Planned }
import ./source { Source }
import ./span { Positive }
import ./target

// Returns a draft of `size` bytes of filler, for a target at `path`. Returns none, and changes
// nothing, if that name is taken or can't be a file's.
pub fn begin(
  path: Path,
  source: Source,
  size: Size,
  filler: u8,
  piece_size: Positive = 1 << 20,
) -> Draft? {
  claim never uses files except [files.read, Draft.open, prefill, drafts.discard]
  claim before Draft.open(at, from, purpose) {
    at == path and from.name == source.file.name and purpose.overwrite is :nothing
  }

  claim if succeeds and result is some(draft) {
    draft.file.name == path.display() and any prefill(file, filled, byte, _) returned _ {
      file.name == draft.file.name and filled == size and byte == filler
    }
  }

  // Draft.open would refuse these too, but with its own errors. They're target.open's to judge, and
  // a target that exists mustn't be refused because of its folder or its drafts.
  if drafts.file_name(path) is none or io.exists(path) { return none }

  draft = Draft.open(path, source.file, :target) catch io.Error { reason: :exists, .. } {
    return none
  }

  prefill(draft.file, size, filler, piece_size)
  draft
}

// Carries out the plan on the draft, and gives that its name, which is `path`. Returns false, and
// leaves nothing, if another file has taken the name.
pub fn finish<P: Planned>(take draft: Draft, path: Path, source: Source, planned: P) -> Bool {
  // It's only named once it has all of this plan, and then the source has been found unchanged.
  claim never uses files except [
    files.read,
    copying.apply,
    Draft.publish,
    drafts.discard,
    io.sync_parent,
  ]
  claim before copying.apply<P>(to, from, applied, _) {
    to.name == draft.file.name and from.name == source.file.name and identical(applied, planned)
  }

  claim before Draft.publish(_) {
    copying.apply returned _ and after copying.apply returned _ {
      any Source.check_unchanged(checked) returned _ { identical(checked, source) }
    }
  }

  claim if succeeds and result { Draft.publish returned _ }

  copying.apply(draft.file, source.file, planned)
  source.check_unchanged()
  made = draft.file.stat()
  if made.size != planned.file_size() { fail draft.file.error(:changed) }

  draft.publish() catch io.Error { reason: :exists, .. } { return false }
  io.sync_parent(path)
  target.check_in_place(made, path, planned.file_size())
  true
}

fn prefill(file: io.File, size: Size, filler: u8, piece_size: Positive) {
  claim before io.File.write_at(_, at, data) {
    filler != 0 and at + data.size <= size and every byte in data { byte == filler }
  }

  claim if succeeds {
    any io.File.resize(_, new_size) returned _ { new_size == size }
  }

  claim if succeeds and filler != 0 {
    every offset in 0..size { is_written(offset) }
  }

  // That makes one hole, which holds zeros. It also fails at once if no file can be so large.
  file.resize(size)
  if filler == 0 { return }

  piece = List.filled(min(piece_size, size), filler)
  var at: Size = 0
  while at < size {
    bytes = piece.first_items(size - at)
    file.write_at(at, bytes)
    at += bytes.size
  }
}

spec fn is_written(offset: Int) -> Bool {
  any io.File.write_at(_, at, data) returned _ { at <= offset < at + data.size }
}
