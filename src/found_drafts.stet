// Finds the drafts that a name has on disk already, which other runs are using or have abandoned.
//
// The limits don't let the program list their folder, so it works out their names as the library
// does.
import file_details
import fnv
import io
import system { Disk, OpenFile }
import unix { FileControl, FileInfo, Metadata }

// A draft's name has at most this much of the name that it stands for.
const longest_stem = 222

// Saves that don't take turns number their drafts, and those that finish leave gaps in the numbers.
const longest_gap = 16

// The library locks this byte of a draft for as long as it's in use.
const lock_offset = 1 << 62

// The drafts of a name are numbered from 1. Runs that take turns all use the first.
pub type FoundDraft { name: List<u8>, number: Int, metadata: Metadata }

// Returns the drafts of `name` in `folder`, whether or not they're in use.
pub fn find(folder: OpenFile, name: [u8]) -> List<FoundDraft> {
  var found = List<FoundDraft>(), number = 1, last_taken = 0
  while number <= last_taken + longest_gap {
    candidate = draft_name(name, number)
    match FileInfo.stat(folder.entry(candidate), false) {
      :ok(metadata) => {
        if metadata.kind is :file { found.push(FoundDraft { name: candidate, number, metadata }) }
        last_taken = number
      }
      :failed(:missing) => {}
      :failed(reason) => fail reason
    }

    number += 1
  }

  found
}

// Whether `file` would lose the name that it was opened by, if one of these drafts were removed.
pub fn would_lose(file: io.File, drafts: [FoundDraft], folder: OpenFile) -> Bool {
  opened = file_details.metadata_of(file)
  drafts.any(draft => {
    is_same_file = draft.metadata.device == opened.device and draft.metadata.inode == opened.inode
    is_same_file and not (opened.links > 1 and has_other_name(file, folder, draft.name))
  })
}

// Removes those that aren't in use, apart from the first, which the library sees to. One that can't
// be removed doesn't stop the run.
pub fn remove_abandoned(drafts: [FoundDraft], folder: OpenFile) {
  for draft in drafts {
    if draft.number > 1 and draft.lock_state(folder) is some(:unlocked) {
      _ = FileControl.remove_in(folder, draft.name)
    }
  }
}

// Whether they're on a disk that can't tell if they're in use.
pub fn lack_locks(drafts: [FoundDraft], folder: OpenFile) -> Bool {
  drafts.any(draft => draft.lock_state(folder) is some(:failed(_)))
}

// Returns none if the draft can't be opened.
fn FoundDraft.lock_state(self, folder: OpenFile) -> Disk.is_locked? {
  :ok(opened) = Disk.open(folder.entry(@name), :read, :default) else return none
  Disk.is_locked(opened, lock_offset, 1)
}

// Whether `file` is known to have been opened by another hard link than `name` in `folder`.
fn has_other_name(file: io.File, folder: OpenFile, name: [u8]) -> Bool {
  :ok(file_path) = FileInfo.real_path_of(file.handle) else return false
  :ok(folder_path) = FileInfo.real_path_of(folder) else return false
  file_path != "{folder_path.trim_suffix("/")}/{system.decode_file_name(name)}"
}

fn draft_name(name: [u8], number: Int) -> List<u8> {
  suffix = if number == 1 { "" } else { "-{number}" }
  concat([".", stem(name), ".{fnv.hash_64(name).hex(16)}{suffix}.saving~"])
}

expect draft_name("disk.pack", 1) == ".disk.pack.817cbb8d8f25df67.saving~".bytes
expect draft_name("out.pack", 2) == ".out.pack.07b3ecf9fabd18be-2.saving~".bytes

// A long name is cut up to three bytes sooner, so as not to split a UTF-8 character.
fn stem(name: [u8]) -> [u8] {
  if name.size <= longest_stem { return name }
  var end = longest_stem
  while end > longest_stem - 3 and name[end] is 0x80..=0xbf { end -= 1 }
  name[..end]
}
