import system { FakeDisk }
import ./model { ShortSize, sealed }
import ./pack_reading { Pack }

with Fs, Disk, FileInfo, FileControl = FakeDisk.new()

// Takes both steps, for a pack that has no writes. Returns whether it made the file.
fn create(path: Path, size: Size, filler: u8, piece_size: Positive = 1 << 20) -> Bool {
  Fs.files["/tmp/in"] = sealed("blankmap-pack 1 {size} {filler} 1 0 0\n")
  file = io.open("/tmp/in")
  source = Source.watch(file, :pack)
  draft = begin(path, source, size, filler, piece_size) else return false
  finish(draft, path, source, Pack.read(file))
}

test "a new file is full of filler, whatever its size" (
  size: u8,
  filler: u8,
  piece_size: ShortSize,
) {
  expect create("new", size, filler, piece_size)
  expect io.read("new") == List.filled(size, filler) and io.list_names(".") == ["new"]
}

test "zeros aren't written, so they take no room" {
  Fs.free_bytes = 1000
  expect create("new", 1000, 0)
  expect Disk.write_at never called and Fs.free_bytes == 1000
}

test "a disk that fills up is left as it was" {
  Fs.free_bytes = each(0, 4, 9)
  expect create("new", 10, '.', 4) fails io.Error { reason: :full, .. }
  expect io.list_names(".").is_empty()
}

test "nothing is left if any step fails, until the file is whole and has its name" {
  step = each(0..=9)
  Fs.failing_changes = [step]
  is_made = { create("new", 10, '.', 4) } catch _ { false }
  expect is_made == (step == 9)  // So no step was left out.

  // Step 8 syncs the name.
  expect io.list_names(".") == if step >= 8 { ["new"] } else { [] }
  if step >= 8 { expect io.read_text("new") == ".........." }
}

test "a draft that another program has resized or removed doesn't get the name" {
  Fs.files["/tmp/in"] = sealed("blankmap-pack 1 10 46 1 0 0\n")
  file = io.open("/tmp/in")
  source = Source.watch(file, :pack)
  draft = begin("new", source, 10, '.') else panic("the name is free")
  draft_path: Path = "./{io.list_names(".")[0]}"
  if each(none, some(9), some(11)) is some(size) {
    io.open_to_write(draft_path).resize(size)
  } else {
    io.remove(draft_path)
  }

  expect finish(draft, "new", source, Pack.read(file)) fails io.Error { .. }
  expect io.list_names(".").is_empty()
}

test "a name that's taken, or is a folder's, is left alone" {
  Fs.files["old"] = "ab".bytes
  path: Path = each("old", ".", "new/", "new/.")
  expect not create(path, 10, '.')
  expect io.list_names(".") == ["old"] and io.read_text("old") == "ab"
}
