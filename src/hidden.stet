// Finds the hidden files that a pack or a new target is drafted in, before it gets its name.
//
// The library removes one that an interrupted run left, without asking what it is. The limits don't
// let the program list their folder, so this works out their names as the library does.
import error
import file_details
import fnv
import io
import system { OpenFile }
import unix { FileInfo, Metadata }

// A hidden file's name has at most this much of the name that it stands for.
const longest_stem = 222

// Saves that run at once number their files, and those that finish leave gaps in the numbers.
const longest_gap = 16

data HiddenFile { name: List<u8>, metadata: Metadata }

// Fails if `source` is a hidden file of `path`, which making a file there could remove.
pub fn check_source(path: Path, source: io.File) {
  name = path.name() else return
  folder = match FileInfo.open_parent(path, :read) {
    :ok(opened) => opened
    :failed(reason) => fail io.error(path, reason)
  }

  read = file_details.metadata_of(source)
  files = find(folder, name.bytes) catch reason { fail io.error(path, reason) }
  for file in files {
    is_same_file = file.metadata.device == read.device and file.metadata.inode == read.inode
    if is_same_file and not (read.links > 1 and has_other_name(source, folder, file.name)) {
      fail error.other("{source.name} is a hidden file of {path}, which this run would remove")
    }
  }
}

// Whether `file` is known to have been opened by another hard link than `name` in `folder`.
fn has_other_name(file: io.File, folder: OpenFile, name: [u8]) -> Bool {
  :ok(file_path) = FileInfo.real_path_of(file.handle) else return false
  :ok(folder_path) = FileInfo.real_path_of(folder) else return false
  file_path != "{folder_path.trim_suffix("/")}/{system.decode_file_name(name)}"
}

// Returns the hidden files of `name` in `folder`, whether or not they're in use.
fn find(folder: OpenFile, name: [u8]) -> List<HiddenFile> {
  var found = List<HiddenFile>(), number = 1, last_taken = 0
  while number <= last_taken + longest_gap {
    hidden = hidden_name(name, number)
    match FileInfo.stat(folder.entry(hidden), false) {
      :ok(metadata) => {
        if metadata.kind is :file { found.push(HiddenFile { name: hidden, metadata }) }
        last_taken = number
      }
      :failed(:missing) => {}
      :failed(reason) => fail reason
    }

    number += 1
  }

  found
}

fn hidden_name(name: [u8], number: Int) -> List<u8> {
  suffix = if number == 1 { "" } else { "-{number}" }
  concat([".", stem(name), ".{fnv.hash_64(name).hex(16)}{suffix}.saving~"])
}

expect hidden_name("disk.pack", 1) == ".disk.pack.817cbb8d8f25df67.saving~".bytes
expect hidden_name("out.pack", 2) == ".out.pack.07b3ecf9fabd18be-2.saving~".bytes

// A long name is cut up to three bytes sooner, so as not to split a UTF-8 character.
fn stem(name: [u8]) -> [u8] {
  if name.size <= longest_stem { return name }
  var end = longest_stem
  while end > longest_stem - 3 and name[end] is 0x80..=0xbf { end -= 1 }
  name[..end]
}
