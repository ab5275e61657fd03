// Makes a file as a hidden draft, which only gets its name once it's whole and on disk.
//
// This calls Disk itself, since io's saves don't take turns and can't leave holes, and those of
// file_changes would need the right to edit the file's whole folder.
import io
import system { Disk, FileId, FileName, OpenFile, Overwrite }
import tasks
import ./hidden { Leftovers }

const retry_delay = 20ms

// A draft that's dropped is removed, so no failure leaves one.
pub unique type Draft { pub readonly file: io.File, folder: OpenFile, id: FileId }
  cleanup discard(id)

// If this fails too, the next run removes the draft.
fn discard(draft: FileId) { _ = Disk.unlink(draft) }

// Waits for any other run that's making the file at `path`, and returns an empty draft of it. Runs
// take turns so that, however many are interrupted, they leave one file, which the next can find.
// Fails with `exists` if the name is taken and can't be overwritten. The run reads `source`.
pub fn Draft.open(path: Path, source: io.File, overwrite: Overwrite) -> Draft {
  claim if succeeds { result.file.name == path.display() }
  claim before Disk.draft_in_turn(_, _, asked, _) { asked == overwrite }
  claim before Disk.draft(_, _, asked, _) { asked == overwrite }

  name = file_name(path) else fail io.error(path, :invalid)
  folder = match Disk.open_to_change(:path(path)) {
    :ok(opened) => opened
    :failed(reason) => fail io.error(path, reason)
  }

  leftovers = Leftovers.find(path, folder, name.bytes, source)
  loop {
    if overwrite is :nothing and io.exists(path) { fail io.error(path, :exists) }
    handle = try_draft(folder, name.bytes, overwrite, leftovers) catch reason {
      if reason is not :busy { fail io.error(path, reason) }
      _ = tasks.sleep(retry_delay)
      continue
    }

    leftovers.remove(folder)
    id = handle.id()
    return Draft { file: io.File.of(handle, path.display()), folder, id }
  }
}

// Returns none if `path` can only be a folder's.
pub fn file_name(path: Path) -> FileName? {
  if path.display().ends_with("/") { none } else { path.name() }
}

fn try_draft(folder: OpenFile, name: [u8], overwrite: Overwrite, leftovers: Leftovers) -> OpenFile {
  reason = match Disk.draft_in_turn(folder, name, overwrite, none) {
    :ok(handle) => return handle
    :failed(why) => why
  }

  // The turn never comes if the first hidden file can't be removed, as when it's another user's in
  // /tmp, or can't be told from one that's in use. A file that may be replaced can do without.
  is_blocked = reason is :denied or (reason is :busy and leftovers.lack_locks(folder))
  if not is_blocked or overwrite is :nothing { fail reason }
  match Disk.draft(folder, name, overwrite, none) {
    :ok(handle) => handle
    :failed(why) => fail why
  }
}

// Syncs the draft, and gives it its name. Fails with `exists` if that has been taken meanwhile.
pub fn Draft.publish(take self) {
  claim never uses files except [io.File.sync, Disk.publish, discard]
  claim before Disk.publish(_, _, _) {
    any io.File.sync(file) returned _ { file.name == @file.name }
  }

  claim if succeeds { Disk.publish returned :done }

  @file.sync()
  match Disk.publish(@file.handle, even_if_canceled: false, stays_open: true) {
    :done => @cancel_cleanup()
    :failed(reason) => fail @file.error(reason)
    :timed_out | :canceled | :malformed => fail @file.error(:other)
  }
}
