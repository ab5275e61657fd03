// Makes a missing target. It's filled as a hidden draft, and only then gets its name, so a run
// that's interrupted never leaves a target that the next one would refuse.
//
// This calls Disk itself, since io's saves can replace a file and can't leave holes, and those of
// file_changes would need the right to edit the target's whole folder.
import io
import system { Disk, OpenFile }
import tasks
import ./hidden
import ./span { Positive }

const retry_delay = 20ms

// Makes a file of `size` bytes of filler at `path`, and returns it locked. Returns none, and
// changes nothing, if that name is taken or can't be a file's. `source` is the file that it's for.
pub fn create(
  path: Path,
  source: io.File,
  size: Size,
  filler: u8,
  piece_size: Positive = 1 << 20,
) -> io.File? {
  // It gets its name only once it's locked, filled and synced, and can't take another file's.
  claim before Disk.draft(_, _, overwrite, _) { overwrite is :nothing }
  claim before Disk.publish(_, _, _) {
    io.File.lock returned _
      and (any fill(_, filled, byte, _) returned _ { filled == size and byte == filler })
      and after fill returned _ { io.File.sync returned _ }
  }

  claim if succeeds and result is not none { Disk.publish returned :done }

  name = try path.name()
  if path.display().ends_with("/") or io.exists(path) { return none }

  hidden.check_source(path, source)
  folder = match Disk.open_to_change(:path(path)) {
    :ok(opened) => opened
    :failed(reason) => fail io.error(path, reason)
  }

  draft = try open_draft(path, folder, name.bytes)
  {
    draft.lock()  // It's locked before it has a name, so no other run can write it first.
    fill(draft, size, filler, piece_size)
    draft.sync()
    publish(draft)
  } catch e {
    _ = Disk.unlink(draft.handle)  // If this fails too, the next run removes the draft.
    if e.reason is :exists { return none }
    fail e
  }

  draft
}

// Waits for any other run that's making this file. Returns none if it has been made meanwhile.
fn open_draft(path: Path, folder: OpenFile, name: [u8]) -> io.File? {
  while not io.exists(path) {
    match Disk.draft(folder, name, :nothing, none) {
      :ok(handle) => return io.File.of(handle, path.display())
      :failed(:busy) => { _ = tasks.sleep(retry_delay) }
      :failed(:exists) => return none
      :failed(reason) => fail io.error(path, reason)
    }
  }

  none
}

fn fill(file: io.File, size: Size, filler: u8, piece_size: Positive) {
  claim before io.File.write_at(_, at, data) {
    filler != 0 and at + data.size <= size and every byte in data { byte == filler }
  }

  claim if succeeds {
    any io.File.resize(_, new_size) returned _ { new_size == size }
  }

  claim if succeeds and filler != 0 {
    every offset in 0..size { is_written(offset) }
  }

  // That makes one hole, which holds zeros. It also fails at once if no file can be so large.
  file.resize(size)
  if filler == 0 { return }

  piece = List.filled(min(piece_size, size), filler)
  var at: Size = 0
  while at < size {
    bytes = piece.first_items(size - at)
    file.write_at(at, bytes)
    at += bytes.size
  }
}

spec fn is_written(offset: Int) -> Bool {
  any io.File.write_at(_, at, data) returned _ { at <= offset < at + data.size }
}

fn publish(draft: io.File) {
  match Disk.publish(draft.handle, even_if_canceled: false, stays_open: true) {
    :done => {}
    :failed(reason) => fail draft.error(reason)
    :timed_out | :canceled | :malformed => fail draft.error(:other)
  }
}
