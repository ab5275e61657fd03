// Makes a file as a hidden draft, which only gets its name once it's whole and on disk.
//
// This calls Disk itself, since io's saves can replace a file and can't leave holes, and those of
// file_changes would need the right to edit the file's whole folder.
import io
import system { Disk, FileId, OpenFile }
import tasks
import ./hidden

const retry_delay = 20ms

// A draft that's dropped is removed, so no failure leaves one.
pub unique type Draft { pub readonly file: io.File, folder: OpenFile, id: FileId }
  cleanup discard(id)

// If this fails too, the next run removes the draft.
fn discard(draft: FileId) { _ = Disk.unlink(draft) }

// Waits for any other run that's making the file at `path`, and returns an empty draft of it. Fails
// with `exists` if that name is taken. `source` is the file that this run reads.
pub fn Draft.open(path: Path, source: io.File) -> Draft {
  claim if succeeds { result.file.name == path.display() }
  claim before Disk.draft(_, _, overwrite, _) { overwrite is :nothing }

  name = path.name() else fail io.error(path, :is_folder)
  hidden.check_source(path, source)
  folder = match Disk.open_to_change(:path(path)) {
    :ok(opened) => opened
    :failed(reason) => fail io.error(path, reason)
  }

  while not io.exists(path) {
    match Disk.draft(folder, name.bytes, :nothing, none) {
      :ok(handle) => {
        id = handle.id()
        return Draft { file: io.File.of(handle, path.display()), folder, id }
      }
      :failed(:busy) => { _ = tasks.sleep(retry_delay) }
      :failed(reason) => fail io.error(path, reason)
    }
  }

  fail io.error(path, :exists)
}

// Syncs the draft, and gives it its name. Fails with `exists` if that has been taken meanwhile.
pub fn Draft.publish(take self) {
  claim never uses files except [io.File.sync, Disk.publish, discard]
  claim before Disk.publish(_, _, _) {
    any io.File.sync(file) returned _ { file.name == @file.name }
  }

  claim if succeeds { Disk.publish returned :done }

  @file.sync()
  match Disk.publish(@file.handle, even_if_canceled: false, stays_open: true) {
    :done => @cancel_cleanup()
    :failed(reason) => fail @file.error(reason)
    :timed_out | :canceled | :malformed => fail @file.error(:other)
  }
}
