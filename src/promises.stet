// What SPEC.md promises of a plan, in terms of the file's bytes. The proofs are in proofs/promises.
import ./plain { is_data }
import ./plan { Device }
import ./span { Span, are_in_order, are_within, covers }

part proofs/promises

// The plan for a file that holds `bytes`.
pub spec fn plan_of(device: Device, bytes: List<u8>, filler: u8) -> [Span] {
  require bytes.size <= 1 << 56

  device.plan_for(plain.runs(bytes, filler), bytes.size)
}

// Whether these writes are aligned, and turn a prefilled file into `bytes`.
pub spec fn reproduce(device: Device, writes: [Span], bytes: [u8], filler: u8) -> Bool {
  (every write in writes { write.start % device.block_size == 0 })
    and (every write in writes { device.may_end_at(write.end, bytes.size) })
    and every at in 0..bytes.size { bytes[at] == filler or covers(writes, at) }
}

pub proof fn the_plan_reproduces_the_file(device: Device, bytes: List<u8>, filler: u8) {
  require bytes.size <= 1 << 56

  spec writes = plan_of(device, bytes, filler)
  claim reproduce(device, writes, bytes, filler)
  claim are_in_order(writes) and are_within(writes, 0, bytes.size)

  closed_writes_are_right(device, bytes, filler, bytes.size)
}

pub proof fn writes_end_with_a_block(device: Device, bytes: List<u8>, filler: u8) {
  require bytes.size <= 1 << 56, device.whole_blocks
  claim every write in plan_of(device, bytes, filler) {
    write.end % device.block_size == 0 or write.end == bytes.size
  }

  the_plan_reproduces_the_file(device, bytes, filler)
}

// Writing through any gap would cost more: between two writes, at an end, or the whole file.
pub proof fn every_gap_lowers_the_cost(device: Device, bytes: List<u8>, filler: u8) {
  require bytes.size <= 1 << 56

  spec writes = plan_of(device, bytes, filler)
  claim gaps_pay(device, writes)
  claim if writes.last() is some(last) and (writes[0].start > 0 or last.end < bytes.size) {
    device.byte_cost > 0
  }

  claim if writes.is_empty() and bytes.size > 0 { device.byte_cost > 0 or device.write_cost > 0 }

  closed_writes_are_right(device, bytes, filler, bytes.size)
}

spec fn gaps_pay(device: Device, writes: [Span]) -> Bool {
  every i in 1..writes.size {
    (writes[i].start - writes[i - 1].end) * device.byte_cost > device.write_cost
  }
}

// If bytes cost anything, each write has data in its first block, and ends with data or, with whole
// blocks, has data in its last. So the filler at the file's ends is skipped. And a blank file gets
// no write, unless everything is free.
pub proof fn filler_at_the_ends_is_skipped(device: Device, bytes: List<u8>, filler: u8) {
  require bytes.size <= 1 << 56

  spec writes = plan_of(device, bytes, filler)
  claim if device.byte_cost > 0 {
    every write in writes { is_tight(device, write, bytes, filler) }
  }

  claim if plain.is_blank(bytes, filler, 0, bytes.size)
      and device.byte_cost + device.write_cost > 0 {
    writes.is_empty()
  }

  closed_writes_are_right(device, bytes, filler, bytes.size)
}

spec fn is_tight(device: Device, write: Span, bytes: [u8], filler: u8) -> Bool {
  has_data_in_block(device, bytes, filler, write.start)
    and if device.whole_blocks {
      has_data_in_block(device, bytes, filler, device.boundary_before(write.end - 1))
    } else {
      is_data(bytes, filler, write.end - 1)
    }
}

spec fn has_data_in_block(device: Device, bytes: [u8], filler: u8, start: Int) -> Bool {
  any at in start..start + device.block_size { is_data(bytes, filler, at) }
}

// `others` may overlap, and come in any order.
pub proof fn no_plan_is_cheaper(device: Device, bytes: List<u8>, filler: u8, others: [Span]) {
  require bytes.size <= 1 << 56, reproduce(device, others, bytes, filler)
  claim device.cost_of(plan_of(device, bytes, filler)) <= device.cost_of(others)

  spec ended = plain.ended_runs(bytes, filler, bytes.size)
  spec closed = device.closed_writes(ended, bytes.size, 0)
  spec open = device.planned_end(ended, bytes.size, 0)
  spec start = plain.run_start(bytes, filler, bytes.size)
  closed_writes_are_right(device, bytes, filler, bytes.size)
  last_run_is_planned(device, bytes, filler)  // The inductions stop before the last run.
  others_cost_as_much(device, bytes, filler, others, bytes.size)
  part_costs_less(device, others, write_end(device, start, bytes.size))
  one_more_write(device, closed, open, write_end(device, start, bytes.size))
}
