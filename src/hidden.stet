// Finds the hidden files that a pack or a new target is drafted in, before it gets its name.
//
// Those that interrupted runs left are removed, so none may be the file that's being read. The
// limits don't let the program list their folder, so it works out their names as the library does.
import error
import file_details
import fnv
import io
import system { Disk, OpenFile }
import unix { FileControl, FileInfo, Metadata }

// A hidden file's name has at most this much of the name that it stands for.
const longest_stem = 222

// Saves that don't take turns number their files, and those that finish leave gaps in the numbers.
const longest_gap = 16

// The library locks this byte of a draft for as long as it's in use.
const lock_offset = 1 << 62

data HiddenFile { name: List<u8>, number: Int, metadata: Metadata }

// A name's hidden files, none of which is the file that this run reads.
pub type Leftovers { files: List<HiddenFile> }

// `path` is the file `name` in `folder`. Fails if `source` is one of its hidden files.
pub fn Leftovers.find(path: Path, folder: OpenFile, name: [u8], source: io.File) -> Leftovers {
  read = file_details.metadata_of(source)
  files = files_of(folder, name) catch reason { fail io.error(path, reason) }
  for file in files {
    is_same_file = file.metadata.device == read.device and file.metadata.inode == read.inode
    if is_same_file and not (read.links > 1 and has_other_name(source, folder, file.name)) {
      fail error.other("{source.name} is a hidden file of {path}, which this run would remove")
    }
  }

  Leftovers { files }
}

// Removes those that aren't in use, apart from the first, which the library sees to. One that can't
// be removed doesn't stop the run.
pub fn Leftovers.remove(self, folder: OpenFile) {
  for file in @files {
    if file.number > 1 and file.lock_state(folder) is some(:unlocked) {
      _ = FileControl.remove_in(folder, file.name)
    }
  }
}

// Whether they're on a disk that can't tell if they're in use.
pub fn Leftovers.lack_locks(self, folder: OpenFile) -> Bool {
  @files.any(file => file.lock_state(folder) is some(:failed(_)))
}

// Returns none if the file can't be opened.
fn HiddenFile.lock_state(self, folder: OpenFile) -> Disk.is_locked? {
  :ok(opened) = Disk.open(folder.entry(@name), :read, :default) else return none
  Disk.is_locked(opened, lock_offset, 1)
}

// Whether `file` is known to have been opened by another hard link than `name` in `folder`.
fn has_other_name(file: io.File, folder: OpenFile, name: [u8]) -> Bool {
  :ok(file_path) = FileInfo.real_path_of(file.handle) else return false
  :ok(folder_path) = FileInfo.real_path_of(folder) else return false
  file_path != "{folder_path.trim_suffix("/")}/{system.decode_file_name(name)}"
}

// Returns the hidden files of `name` in `folder`, whether or not they're in use.
fn files_of(folder: OpenFile, name: [u8]) -> List<HiddenFile> {
  var found = List<HiddenFile>(), number = 1, last_taken = 0
  while number <= last_taken + longest_gap {
    hidden = hidden_name(name, number)
    match FileInfo.stat(folder.entry(hidden), false) {
      :ok(metadata) => {
        if metadata.kind is :file { found.push(HiddenFile { name: hidden, number, metadata }) }
        last_taken = number
      }
      :failed(:missing) => {}
      :failed(reason) => fail reason
    }

    number += 1
  }

  found
}

fn hidden_name(name: [u8], number: Int) -> List<u8> {
  suffix = if number == 1 { "" } else { "-{number}" }
  concat([".", stem(name), ".{fnv.hash_64(name).hex(16)}{suffix}.saving~"])
}

expect hidden_name("disk.pack", 1) == ".disk.pack.817cbb8d8f25df67.saving~".bytes
expect hidden_name("out.pack", 2) == ".out.pack.07b3ecf9fabd18be-2.saving~".bytes

// A long name is cut up to three bytes sooner, so as not to split a UTF-8 character.
fn stem(name: [u8]) -> [u8] {
  if name.size <= longest_stem { return name }
  var end = longest_stem
  while end > longest_stem - 3 and name[end] is 0x80..=0xbf { end -= 1 }
  name[..end]
}
