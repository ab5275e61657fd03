// Asks the file system where a sparse file's holes are, so that their zeros needn't be read.
// Stet's library has no call for that, so holes.c makes it, in a sandbox where it can only read.
// That has none of root's rights over other users' files, and can't be handed an open file.
import grants
import io
import ./span { Span, are_in_order, are_within }

pub port Holes {
  // Returns holes in the first `size` bytes of the file at `place`, in order, if that's still the
  // file with this device and inode. Any of them may be left out. Returns none if it can't look.
  find(place: grants.Readable, device: Int, inode: Int, size: Size) readonly -> List<Span>?
}

// A smaller file is soon read, holes and all.
const warning_size = 1 << 30

// Returns parts of the first `size` bytes of `file` that are known to hold zeros, in order.
// `place` is where it was opened. It warns if a large file's holes will have to be read.
pub fn in_file(file: io.File, place: grants.Readable, size: Size) -> List<Span> {
  claim if succeeds { are_in_order(result) and are_within(result, 0, size) }

  stat = file.stat()
  holes = Holes.find(place, stat.device, stat.inode, size) else {
    if size >= warning_size {
      Log.line("blankmap: can't look for holes in {file.name}, so reading it may be slow")
    }

    return []
  }

  if not are_valid(holes, size) { panic("the holes are in order, and inside the file") }
  holes
}

fn are_valid(holes: [Span], size: Size) -> Bool {
  claim if result { are_in_order(holes) and are_within(holes, 0, size) }

  var at: Size = 0
  for hole in holes {
    if hole.start < at { return false }
    at = hole.end
  }

  at <= size
}
