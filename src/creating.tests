import system { FakeDisk }
import ./model { ShortSize }

with Fs, Disk, FileInfo, FileControl = FakeDisk.new()

fn source() -> io.File {
  Fs.files["/tmp/in"] = []
  io.open("/tmp/in")
}

test "a new file is full of filler, whatever its size" (
  size: u8,
  filler: u8,
  piece_size: ShortSize,
) {
  expect create("new", source(), size, filler, piece_size) is not none
  expect io.read("new") == List.filled(size, filler) and io.list_names(".") == ["new"]
}

test "zeros aren't written, so they take no room" {
  Fs.free_bytes = 1000
  expect create("new", source(), 1000, 0) is not none
  expect Disk.write_at never called and Fs.free_bytes == 1000
}

test "a disk that fills up is left as it was" {
  Fs.free_bytes = each(0, 4, 9)
  expect create("new", source(), 10, '.', 4) fails io.Error { reason: :full, .. }
  expect io.list_names(".").is_empty()
}

test "nothing is left if any step fails" {
  step = each(0..=9)
  Fs.failing_changes = [step]
  is_made = { create("new", source(), 10, '.', 4) is not none } catch _ { false }
  if step == 9 { expect is_made }  // So no step was left out.
  expect io.list_names(".") == if is_made { ["new"] } else { [] }
}

test "a name that's taken, or is a folder's, is left alone" {
  Fs.files["old"] = "ab".bytes
  path: Path = each("old", ".", "new/", "new/.")
  expect create(path, source(), 10, '.') is none
  expect io.list_names(".") == ["old"] and io.read_text("old") == "ab"
}
