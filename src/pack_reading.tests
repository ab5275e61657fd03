import system { FakeDisk }
import ./copying { Pace }
import ./model { ShortSize, pack_of, sealed }

with Fs, Disk, FileInfo, FileControl = FakeDisk.new()

fn read_pack(contents: [u8], batch_size: Positive = 1024) -> Pack {
  Fs.files["pack"] = contents
  Pack.read(io.open("pack"), batch_size)
}

fn damage_in(contents: [u8], batch_size: Positive = 1024) -> Damage? {
  _ = read_pack(contents, batch_size) catch Damage(damage) { return damage }
  none
}

fn is_damaged(contents: [u8]) -> Bool { damage_in(contents) is not none }

// The second write's data is just what would end a pack of only the first.
fn tricky_pack() -> List<u8> {
  ending = sealed("blankmap-pack 1 24 46 4 6 1\n0 2\nab\n").last_items(13).list()
  pack_of(concat(["ab..", ending, "...\n0 1"]), "46 4 6 1", [(0, 2), (4, 17), (20, 24)])
}

test "a pack that's cut short, added to or has any one byte changed is damaged" {
  whole = tricky_pack()
  expect not is_damaged(whole)
  for at, byte in whole {
    expect is_damaged(whole[..at]) and is_damaged(concat([whole, whole[at..]]))
    for other in [byte ^ 1, byte ^ 0x20, ~byte, '0', '9', ' ', '\n'] {
      var changed = copy whole
      changed[at] = other
      expect is_damaged(changed) == (other != byte)
    }
  }
}

test "a header is damaged if it departs from the form, or an option would refuse a value" {
  line = each(
    "blankmap-pack 2 8 0 1 0 0",
    "blankmap-pack 01 8 0 1 0 0",
    "Blankmap-pack 1 8 0 1 0 0",
    "blankmap-pack 1 8 0 1 0",
    "blankmap-pack 1 8 0 1 0 0 0",
    "blankmap-pack 1 8 0 1 0 0 ",
    "blankmap-pack 1 8 0 1 0 0\r",
    "blankmap-pack 1 8  0 1 0 0",
    "blankmap-pack 1 08 0 1 0 0",
    "blankmap-pack 1 +8 0 1 0 0",
    "blankmap-pack 1 8 0 1 00 0",
    "blankmap-pack 1 8 0x00 1 0 0",
    "blankmap-pack 1 8 0 4K 0 0",
    "blankmap-pack 1 72057594037927937 0 1 0 0",
    "blankmap-pack 1 8 256 1 0 0",
    "blankmap-pack 1 8 0 0 0 0",
    "blankmap-pack 1 8 0 72057594037927937 0 0",
    "blankmap-pack 1 8 0 1 -1 0",
    "blankmap-pack 1 8 0 1 9223372036854775808 0",
    "blankmap-pack 1 8 0 1 0 9223372036854775808",
  )
  expect read_pack(sealed("{line}\n")) fails Damage.bad_header
}

test "a header can have the largest of each value, or the smallest" {
  (size, cost) = (1 << 56, Int.max_value())
  line = "blankmap-pack 1 {size} 255 {size} {cost} {cost}\n"
  device = Device { block_size: size, write_cost: cost, byte_cost: cost }
  expect line.size == pack_format.max_line_size
  expect read_pack(sealed(line)).header == Header { file_size: size, filler: 255, device }
  expect not is_damaged(sealed("blankmap-pack 1 0 0 1 0 0\n"))
}

test "a bad write is damage, even with the right CRC" {
  (writes, damage) = each(
    ("4 4\n\n", Damage.bad_write),
    ("4 3\n\n", :bad_write),
    ("00 1\na\n", :bad_write),
    ("0 01\na\n", :bad_write),
    ("0  1\na\n", :bad_write),
    ("0 1 \na\n", :bad_write),
    ("0 1\r\na\n", :bad_write),
    ("-0 1\na\n", :bad_write),
    ("0\n", :bad_write),
    ("0 1\na", :bad_write),
    ("0 1\nab\n", :bad_write),
    ("0 1\na\n\n", :bad_write),
    ("0 9223372036854775807\na\n", :bad_write),
    ("4 5\na\n0 1\nb\n", :misplaced_write),
    ("0 5\nabcde\n4 5\ne\n", :misplaced_write),
    ("1 2\na\n", :misplaced_write),
    ("96 100\nabcd\n", :misplaced_write),
    ("0 99\na\n", :cut_short),
  )
  expect damage_in(sealed("blankmap-pack 1 99 0 4 0 0\n{writes}"), each(1, 9)) == damage
}

test "the CRC has to be in eight lowercase digits" {
  body = "blankmap-pack 1 80 46 8 6 1\n0 15\nboot......index\n40 52\n...end 0\nlog\n64 68\n..xy\n"
  expect not is_damaged("{body}end cc5d4125\n")
  expect is_damaged("{body}{each("end CC5D4125\n", "end 0cc5d4125\n", "end cc5d4125\r\n")}")
}

test "a write that says it's huge takes no memory" {
  size = 1 << 56
  expect read_pack(sealed("blankmap-pack 1 {size} 0 1 0 0\n0 {size}\na\n")) fails Damage.cut_short
}

data Step { skipped_blocks: Blocks, size: ShortSize }
type Blocks = Int where 0 <= it <= 2

test "just the pack's writes are staged and made, however the work is divided" (
  steps: List<Step>,
  block_size: ShortSize,
  batch_size: ShortSize,
  at_once: ShortSize,
  piece_size: ShortSize,
  tail: Blocks,
) {
  var writes = List<(Int, Int)>(), end = 0
  for step in steps {
    start = end.round_up(block_size) + step.skipped_blocks * block_size
    end = start + step.size
    writes.push((start, end))
  }

  original = List.filled_by(end + tail, at => u8.wrap(at))
  pack = read_pack(pack_of(original, "7 {block_size} 0 0", writes), batch_size)
  var found = List<(Int, Int)>(), staged = 0
  for index in 0..pack.batch_count().ceil_div(at_once) {
    stage = pack.plan(index * at_once, at_once)
    expect stage.start == staged
    staged = stage.end
    for write in stage.writes { found.push((write.start, write.end)) }
  }

  expect found == writes and staged == original.size

  var expected = original.map(byte => ~byte)
  Fs.files["out"] = expected
  for (start, stop) in writes { expected[start..stop].copy_from(original[start..stop]) }
  copying.apply(io.open_to_write("out"), io.open("pack"), pack, Pace { piece_size })
  expect io.read("out") == expected
  expect Disk.write_at.calls.all(call => call.args.at % block_size == 0)
}
