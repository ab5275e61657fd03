// Makes a pack or a new target as a draft, which only gets its name once it's whole and on disk.
// The messages and README.md call a draft a hidden file, since that's what a user sees.
//
// This calls Disk itself, since io's saves don't take turns and can't leave holes, and those of
// file_changes would need the right to edit the file's whole folder.
import error
import io
import system { Disk, FileId, FileName, OpenFile, Overwrite }
import tasks
import ./found_drafts { FoundDraft }

const retry_delay = 20ms

// What a draft becomes. A pack may replace a file, so of two that are saved at once, the later just
// wins. A target has to be new, and the library only drafts such a file in its turn.
pub table Purpose | overwrite: Overwrite | may_skip_turn: Bool {
  pack            | :writable            | true
  target          | :nothing             | false
}

// A draft that's dropped is removed, so no failure leaves one.
pub unique type Draft { pub readonly file: io.File, folder: OpenFile, id: FileId }
  cleanup discard(id)

// If this fails too, the next run removes the draft.
fn discard(draft: FileId) { _ = Disk.unlink(draft) }

// Waits for any other run that's making the file at `path`, and returns an empty draft of it. Runs
// take turns so that, however many are interrupted, they leave one file, which the next can find.
// Fails with `exists` if the name is taken and can't be overwritten. The drafts that earlier runs
// abandoned are removed, so it refuses the run if one of those is `source`, which the run reads.
pub fn Draft.open(path: Path, source: io.File, purpose: Purpose) -> Draft {
  claim if succeeds { result.file.name == path.display() }
  claim before Disk.draft_in_turn(_, _, asked, _) { asked == purpose.overwrite }
  claim before Disk.draft(_, _, asked, _) { asked == purpose.overwrite }

  // Both of these remove drafts.
  claim before try_draft(_, _, _, _) { is_safe(source) }
  claim before found_drafts.remove_abandoned(_, _) { is_safe(source) }

  name = file_name(path) else fail io.error(path, :invalid)
  folder = match Disk.open_to_change(:path(path)) {
    :ok(opened) => opened
    :failed(reason) => fail io.error(path, reason)
  }

  found = found_drafts.find(folder, name.bytes) catch reason { fail io.error(path, reason) }
  if found_drafts.would_lose(source, found, folder) {
    fail error.other("{source.name} is a hidden file of {path}, which this run would remove")
  }

  loop {
    // The run whose turn it was may have made the file.
    if purpose.overwrite is :nothing and io.exists(path) { fail io.error(path, :exists) }
    handle = try_draft(folder, name.bytes, purpose, found) catch reason {
      if reason is not :busy { fail io.error(path, reason) }
      _ = tasks.sleep(retry_delay)
      continue
    }

    found_drafts.remove_abandoned(found, folder)
    id = handle.id()
    return Draft { file: io.File.of(handle, path.display()), folder, id }
  }
}

spec fn is_safe(source: io.File) -> Bool {
  any found_drafts.would_lose(file, _, _) returned false { file.name == source.name }
}

// Returns none if `path` can only be a folder's.
pub fn file_name(path: Path) -> FileName? {
  if path.display().ends_with("/") { none } else { path.name() }
}

// Begins a draft, or fails with `busy` while it's another run's turn.
fn try_draft(folder: OpenFile, name: [u8], purpose: Purpose, found: [FoundDraft]) -> OpenFile {
  reason = match Disk.draft_in_turn(folder, name, purpose.overwrite, none) {
    :ok(handle) => return handle
    :failed(why) => why
  }

  // The turn never comes if the first draft can't be removed, as when it's another user's in /tmp,
  // or can't be told from one that's in use.
  is_blocked = reason is :denied or (reason is :busy and found_drafts.lack_locks(found, folder))
  if not (is_blocked and purpose.may_skip_turn) { fail reason }
  match Disk.draft(folder, name, purpose.overwrite, none) {
    :ok(handle) => handle
    :failed(why) => fail why
  }
}

// Syncs the draft, and gives it its name. Fails with `exists` if that has been taken meanwhile.
pub fn Draft.publish(take self) {
  claim never uses files except [io.File.sync, Disk.publish, discard]
  claim before Disk.publish(_, _, _) {
    any io.File.sync(file) returned _ { file.name == @file.name }
  }

  claim if succeeds { Disk.publish returned :done }

  @file.sync()
  match Disk.publish(@file.handle, even_if_canceled: false, stays_open: true) {
    :done => @cancel_cleanup()
    :failed(reason) => fail @file.error(reason)
    :timed_out | :canceled | :malformed => fail @file.error(:other)
  }
}
