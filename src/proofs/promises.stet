// Both inductions follow the plain scan, a byte at a time.
part of promises

// What's true of the plan after `count` bytes. The write that begins at `open` is still growing.
spec fn is_right_so_far(
  device: Device,
  bytes: [u8],
  filler: u8,
  closed: [Span],
  open: Int,
  start: Int,
) -> Bool {
  open % device.block_size == 0
    and (if start == 0 { open == 0 and closed.is_empty() } else { open < start })
    and are_in_order(closed)
    and are_within(closed, 0, open)
    and (every write in closed { write.start % device.block_size == 0 })
    and (every write in closed { device.may_end_at(write.end, bytes.size) })
    and (every at in 0..open { not is_data(bytes, filler, at) or covers(closed, at) })
    and gaps_pay(device, closed)
    and (closed.last() is not some(last)
      or (open - last.end) * device.byte_cost > device.write_cost)
    and (device.byte_cost > 0 or (open == 0 and closed.is_empty()))
    and (device.byte_cost == 0 or start == 0 or has_data_in_block(device, bytes, filler, open))
    and every write in closed { is_tight(device, write, bytes, filler) }
}

proof fn closed_writes_are_right(device: Device, bytes: List<u8>, filler: u8, count: Size) {
  require count <= bytes.size <= 1 << 56

  spec ended = plain.ended_runs(bytes, filler, count)
  claim is_right_so_far(
    device,
    bytes,
    filler,
    device.closed_writes(ended, bytes.size, 0),
    device.planned_end(ended, bytes.size, 0),
    plain.run_start(bytes, filler, count),
  )

  if count > 0 { closed_writes_are_right(device, bytes, filler, count - 1) }
}

// The soonest that a write can stop, if it needs the bytes up to `end`.
spec fn write_end(device: Device, end: Size, file_size: Size) -> Size {
  if device.whole_blocks { min(device.boundary_after(end), file_size) } else { end }
}

proof fn one_more_run(device: Device, runs: [Span], run: Span, file_size: Size) {
  spec open = device.planned_end(runs, file_size, 0)
  spec closed = device.closed_writes(runs, file_size, 0)
  claim device.planned_end(runs + [run], file_size, 0)
    == if device.skips(run, file_size) { device.gap_end(run, file_size) } else { open }
  claim device.closed_writes(runs + [run], file_size, 0)
    == if device.skips(run, file_size) {
      closed + span.between(open, device.gap_start(run))
    } else {
      closed
    }
}

// The last write needs nothing of the file's last run, if that's skipped.
proof fn last_run_is_planned(device: Device, bytes: List<u8>, filler: u8) {
  require bytes.size <= 1 << 56

  spec ended = plain.ended_runs(bytes, filler, bytes.size)
  spec start = plain.run_start(bytes, filler, bytes.size)
  spec is_skipped = device.byte_cost > 0 or (start == 0 and device.write_cost > 0)
  claim plan_of(device, bytes, filler)
    == device.closed_writes(ended, bytes.size, 0) + span.between(
      device.planned_end(ended, bytes.size, 0),
      if is_skipped { write_end(device, start, bytes.size) } else { bytes.size },
    )
}

proof fn one_more_write(device: Device, writes: [Span], start: Size, end: Size) {
  claim device.cost_of(writes + span.between(start, end))
    == device.cost_of(writes)
      + if start < end { device.write_cost + (end - start) * device.byte_cost } else { 0 }
}

// What `write` would cost if it stopped at `end`.
spec fn part_cost(device: Device, write: Span, end: Int) -> Int {
  if write.start >= end { return 0 }
  device.write_cost + (min(write.end, end) - write.start) * device.byte_cost
}

spec fn cost_before(device: Device, writes: [Span], end: Int) -> Int {
  last = writes.last() else return 0
  cost_before(device, writes[..writes.size - 1], end) + part_cost(device, last, end)
}

proof fn part_costs_less(device: Device, writes: [Span], end: Int) {
  claim 0 <= cost_before(device, writes, end) <= device.cost_of(writes)

  if writes.size > 0 { part_costs_less(device, writes[..writes.size - 1], end) }
}

// Going on from `start` to `end` costs at least what it costs any one of the writes.
proof fn going_on_costs(device: Device, writes: [Span], start: Int, end: Int) {
  require start <= end

  spec added = cost_before(device, writes, end) - cost_before(device, writes, start)
  claim added >= 0
  claim every write in writes {
    added >= part_cost(device, write, end) - part_cost(device, write, start)
  }

  if writes.last() is some(last) {
    going_on_costs(device, writes[..writes.size - 1], start, end)
  }
}

// To cover the byte at `at`, either a write goes on from before `start`, or a new one begins.
proof fn reaching_data_costs(
  device: Device,
  writes: [Span],
  start: Size,
  at: Size,
  file_size: Size,
) {
  require start <= at < file_size, covers(writes, at)
  require every write in writes { write.start % device.block_size == 0 }
  require every write in writes { device.may_end_at(write.end, file_size) }

  spec end = write_end(device, at + 1, file_size)
  spec added = cost_before(device, writes, end) - cost_before(device, writes, start)
  claim (start > 0 and added >= (end - start) * device.byte_cost)
    or (start <= device.boundary_before(at)
      and added >= device.write_cost + (end - device.boundary_before(at)) * device.byte_cost)

  prove every write in writes { write.end <= at or write.end >= end }
  going_on_costs(device, writes, start, end)
}

// Up to where a write of the last data in the first `count` bytes can stop, `others` cost at least
// as much as the plan.
proof fn others_cost_as_much(
  device: Device,
  bytes: List<u8>,
  filler: u8,
  others: [Span],
  count: Size,
) {
  require count <= bytes.size <= 1 << 56, reproduce(device, others, bytes, filler)

  spec ended = plain.ended_runs(bytes, filler, count)
  spec end = write_end(device, plain.run_start(bytes, filler, count), bytes.size)
  claim end == 0
    or cost_before(device, others, end)
      >= device.cost_of(device.closed_writes(ended, bytes.size, 0))
        + device.write_cost
        + (end - device.planned_end(ended, bytes.size, 0)) * device.byte_cost

  if count > 0 {
    others_cost_as_much(device, bytes, filler, others, count - 1)
    if is_data(bytes, filler, count - 1) {
      spec earlier = plain.ended_runs(bytes, filler, count - 1)
      spec start = plain.run_start(bytes, filler, count - 1)
      spec open = device.planned_end(earlier, bytes.size, 0)
      spec closed = device.closed_writes(earlier, bytes.size, 0)
      prove if start == 0 { open == 0 and closed.is_empty() } else { open < start } by {
        closed_writes_are_right(device, bytes, filler, count - 1)
      }

      // The write of the data before may have had to cover this byte already.
      spec stop = write_end(device, start, bytes.size)
      if stop < count {
        reaching_data_costs(device, others, stop, count - 1, bytes.size)
      } else {
        prove end == stop
      }

      if start < count - 1 {
        spec run = Span { start, end: count - 1 }
        prove ended == earlier + [run]
        one_more_run(device, earlier, run, bytes.size)
        one_more_write(device, closed, open, stop)
        cases device.skips(run, bytes.size), start == 0
      }
    }
  }
}
