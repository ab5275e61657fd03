import ./model { lowest_cost, plain_runs }

fn runs_of(bytes: [u8]) -> List<Span> {
  plain_runs(bytes, '.').map(((start, end)) => Span { start, end })
}

// Draws the plan for a file whose filler is a dot. A write is a [ and then a = for each other byte.
fn drawn_for(file: Str, device: Device) -> Text {
  var picture = List.filled(file.size, u8('.'))
  for write in device.plan_writes(runs_of(file), 0, true, file.size).writes {
    picture[write.start..write.end].fill('=')
    picture[write.start] = '['
  }

  picture.utf8_lossy()
}

fn drawn(file: Str, block_size: Positive, write_cost: Cost, byte_cost: Cost) -> Text {
  drawn_for(file, Device { block_size, write_cost, byte_cost })
}

test drawn {
  "", 4, 1, 1           => ""
  "......", 4, 1, 1     => "......"
  ".....a...", 4, 9, 1  => "....[=..."
  "a....b", 1, 3, 1     => "[....["
  "a....b", 1, 4, 1     => "[====="  // A tie is written through.
  "a......b", 4, 2, 1   => "[...[==="
  "a......b", 4, 3, 1   => "[======="  // Only the three bytes before the boundary could be saved.
  "a.....b..", 99, 0, 1 => "[======.."
  "..a....b..", 1, 1, 0 => "[========="  // Bytes are free, so skipping lowers nothing.
  "....", 1, 1, 0       => "...."
}

fn drawn_whole(file: Str, block_size: Positive, write_cost: Cost, byte_cost: Cost) -> Text {
  drawn_for(file, Device { block_size, write_cost, byte_cost, whole_blocks: true })
}

test drawn_whole {
  "", 4, 1, 1             => ""
  "......", 4, 1, 1       => "......"
  ".....a...", 4, 9, 1    => "....[===."
  "abcd.....", 4, 9, 1    => "[===....."  // It's on a boundary already.
  ".....a.", 4, 9, 1      => "....[=="    // The file ends partway through the block.
  "a.......b", 4, 3, 1    => "[===....["
  "a.......b", 4, 4, 1    => "[========"  // The seven bytes would pay, but the four left only tie.
  "a...b...", 4, 0, 1     => "[======="   // No gap is left, so the writes are one.
  "a....b", 1, 3, 1       => "[....["
  "..a....b..", 4, 1, 0   => "[========="
  ".a.b..", 1 << 56, 0, 1 => "[====="
}

test "the largest costs don't overflow" {
  most = Int.max_value()
  expect drawn("a.b..c", 1, most, most) == "[==..["
  device = Device { block_size: 1, write_cost: most, byte_cost: most }
  expect device.cost(1 << 56, 1 << 56) == i128(most) * (1 << 57)
  expect Device { ..device, byte_cost: 1 }.shortest_needed_run(7) == 7
}

fn check_plan(bytes: [u8], device: Device) {
  runs = runs_of(bytes)
  writes = device.plan_writes(runs, 0, true, bytes.size).writes

  var target = List.filled(bytes.size, u8('.'))
  for write in writes {
    expect write.start % device.block_size == 0
    if device.whole_blocks {
      expect write.end % device.block_size == 0 or write.end == bytes.size
    }

    target[write.start..write.end].copy_from(bytes[write.start..write.end])
  }

  expect target == bytes
  expect device.cost(writes.size, writes.sum(write => Int(write.size()))) == lowest_cost(
    bytes,
    '.',
    device.block_size,
    device.write_cost,
    device.byte_cost,
    device.whole_blocks,
  )

  // The runs that a scan may miss make no difference.
  shortest = device.shortest_needed_run(1000)
  needed = runs.filter(run => run.size() >= shortest or run.start == 0 or run.end == bytes.size)
  expect device.plan_writes(needed, 0, true, bytes.size).writes == writes
}

test "every file of up to 8 bytes gets a cheapest plan that reproduces it" {
  whole_blocks = each(false, true)
  for size in 0..=8 {
    for bits in 0..(1 << size) {
      bytes = List.filled_by(size, at => if ((bits >> at) & 1) == 1 { u8('x') } else { u8('.') })
      for block_size in 1..=4 {
        for (write_cost, byte_cost) in [(0, 0), (1, 0), (0, 1), (1, 1), (2, 1), (5, 2)] {
          check_plan(bytes, Device { block_size, write_cost, byte_cost, whole_blocks })
        }
      }
    }
  }
}

type Small = Int where 0 <= it <= 20
type GapSizes = List<Small> where it.size <= 12

test "a longer file gets a cheapest plan that reproduces it" (
  gaps: GapSizes,
  block_size: Small,
  write_cost: Small,
  byte_cost: Small,
) {
  file = gaps.map(size => ".".repeat(size)).join("x")
  for whole_blocks in [false, true] {
    check_plan(file, Device { block_size: block_size + 1, write_cost, byte_cost, whole_blocks })
  }
}
