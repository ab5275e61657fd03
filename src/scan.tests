import random
import ./model { Stretch, file_of, plain_runs }
import ./samples { long_runs }

fn found(bytes: [u8], filler: u8, min_size: Positive) -> List<(Int, Int)> {
  var search = Search.new(filler, long_runs(min_size, bytes.size), 0)
  search.add(bytes)
  part = search.finish()

  // The filler on either side of the data is a run too.
  var runs = part.runs.map(run => (Int(run.start), Int(run.end)))
  runs.insert(0, (0, part.data?.start else bytes.size))
  runs.push((part.data?.end else bytes.size, bytes.size))
  runs.filter(((start, end)) => start < end)
}

fn expected(bytes: [u8], filler: u8, min_size: Int) -> List<(Int, Int)> {
  plain_runs(bytes, filler)
    .filter(((start, end)) => end - start >= min_size or start == 0 or end == bytes.size)
}

test "a short run is kept only at an end" {
  expect found("", '.', 3) == []
  expect found("abc", '.', 1) == []
  expect found("..", '.', 3) == [(0, 2)]
  expect found(".a..b...c.", '.', 3) == [(0, 1), (5, 8), (9, 10)]
}

test "a run is found wherever it lies among the words" {
  for start in 0..=66 {
    for size in [1, 2, 31, 32, 33, 61, 62, 63, 64, 65, 127, 128, 129] {
      for after in [0, 1, 64] {
        bytes = concat(["x".repeat(start), ".".repeat(size), "x".repeat(after)])
        expect found(bytes, '.', size) == [(start, start + size)]
        expect found(bytes, '.', size + 1) == expected(bytes, '.', size + 1)
      }
    }
  }
}

test "the runs match a plain scan" (stretches: List<Stretch>, filler: u8, min_size: u8) {
  bytes = file_of(stretches, filler)
  expect found(bytes, filler, Int(min_size) + 1) == expected(bytes, filler, Int(min_size) + 1)
}

test "words that are crowded with runs match a plain scan" (seed: u32) {
  var rng = random.new(Int(seed))
  rarity = 2 + rng.below(20)
  var bytes = List<u8>()
  for _ in 0..rng.below(400) {
    bytes.push(if rng.below(rarity) == 0 { 0x7f } else { 0xff })
  }

  for min_size in 1..=20 {
    expect found(bytes, 0xff, min_size) == expected(bytes, 0xff, min_size)
  }
}

test "records that fill several groups match a plain scan" (seed: u32) {
  var rng = random.new(Int(seed)), bytes = List<u8>()
  (longest_run, longest_data) = (1 << (6 + rng.below(8)), 1 << rng.below(10))
  size = 2 * group_size + rng.below(2 * group_size)
  while bytes.size < size {
    bytes.grow_by(rng.below(longest_run), 0xff)
    bytes.grow_by(1 + rng.below(longest_data), u8(rng.below(255)))
  }

  all = plain_runs(bytes, 0xff)
  for min_size in [1, 62, 63, 64, 65, 1 + rng.below(longest_run)] {
    expect found(bytes, 0xff, min_size)
      == all.filter(((start, end)) => end - start >= min_size or start == 0 or end == bytes.size)
  }
}

test "a run is found wherever it lies around the edge of a group" {
  for start in [1, 64, group_size - 63, group_size - 1, group_size, group_size + 1] {
    for size in [62, 63, 64, group_size - 1, group_size, group_size + 1] {
      var bytes = List.filled(3 * group_size, u8('x'))
      bytes[start..start + size].fill('.')
      expect found(bytes, '.', size) == [(start, start + size)]
      expect found(bytes, '.', size + 1) == []
    }
  }
}

test "the first byte of data is found wherever it lies" {
  for before in 0..=130 {
    blank = ".".repeat(before)
    expect find_data(blank, '.') is none
    for after in [0, 1, 64] {
      expect find_data("{blank}x{"y".repeat(after)}", '.') == before
    }
  }
}
