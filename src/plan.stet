// Decides which gaps to skip, and so which writes to make.
//
// A plan is one write of the whole file, with gaps cut out of it. What a gap saves doesn't depend
// on any other gap, so skipping each one that saves something gives the cheapest plan.
import ./span { Positive, Span }

pub type Cost = Int where it >= 0

// What's being written to. The two costs are in any one unit.
pub data Device { block_size: Positive, write_cost: Cost, byte_cost: Cost }

// Returns the part of a run of filler that's worth skipping, if any.
pub fn Device.gap_in(self, run: Span, file_size: Size) -> Span? {
  // The write after a gap has to back up to a block boundary.
  end = if run.end == file_size { run.end } else { run.end - run.end % @block_size }
  if end <= run.start { return none }

  // A gap in the middle makes two writes of one. A gap at an end only shortens a write, and one
  // that's the whole file removes it.
  extra_writes = Int(run.start > 0) + Int(run.end < file_size) - 1
  is_cheaper = i128(end - run.start) * @byte_cost > i128(extra_writes) * @write_cost
  if is_cheaper { Span { start: run.start, end } } else { none }
}

// Returns the size of the shortest run that a scan has to find, so that it has both the runs of
// `min_run` bytes and every run between two writes that's worth skipping.
pub fn Device.shortest_needed_run(self, min_run: Positive) -> Positive {
  claim result <= min_run
  claim every size in 1..result { size * @byte_cost <= @write_cost }

  if @byte_cost == 0 { return min_run }
  longest_written_through = @write_cost / @byte_cost
  if longest_written_through < min_run { longest_written_through + 1 } else { min_run }
}

// Returns the writes that reproduce a file, in order. `runs` are its runs of filler, in order.
pub fn Device.plan_writes(self, runs: [Span], file_size: Size) -> List<Span> {
  require every run in runs { run.end <= file_size }
  require every i in 1..runs.size { runs[i - 1].end < runs[i].start }

  // Every write starts on a block boundary, and stays in the file.
  claim every write in result { write.start % @block_size == 0 and write.end <= file_size }

  // No data is lost: a byte that isn't written is in a run of filler.
  claim every at in 0..file_size { covers(result, at) or covers(runs, at) }

  // Writing through any gap would cost more: between two writes, at either end, or the whole file.
  claim every i in 1..result.size {
    (result[i].start - result[i - 1].end) * @byte_cost > @write_cost
  }

  claim if result.first() is some(first) and first.start > 0 { @byte_cost > 0 }
  claim if result.last() is some(last) and last.end < file_size { @byte_cost > 0 }
  claim if result.is_empty() and file_size > 0 { @write_cost + file_size * @byte_cost > 0 }

  // Filler that would pay for another write, up to the last boundary in its run, is never written.
  claim every run in runs {
    if @pays_for_a_write(run) {
      every write in result { @passes_over(write, run) }
    }
  }

  var writes = List<Span>(), start: Size = 0
  for index, run in runs {
    invariant if index == 0 { start == 0 } else { start <= runs[index - 1].end }
    invariant every write in writes { write.end <= start }
    invariant if writes.last() is some(last) and start < file_size {
      (start - last.end) * @byte_cost > @write_cost
    }

    gap = @gap_in(run, file_size) else continue
    if start < gap.start { writes.push(Span { start, end: gap.start }) }
    start = gap.end
  }

  if start < file_size { writes.push(Span { start, end: file_size }) }
  writes
}

spec fn covers(spans: [Span], at: Int) -> Bool {
  any span in spans { span.start <= at < span.end }
}

spec fn Device.boundary_before(self, at: Int) -> Int { at / @block_size * @block_size }

spec fn Device.pays_for_a_write(self, run: Span) -> Bool {
  (@boundary_before(run.end) - run.start) * @byte_cost > @write_cost
}

spec fn Device.passes_over(self, write: Span, run: Span) -> Bool {
  write.end <= run.start or write.start >= @boundary_before(run.end)
}

// An Int couldn't hold the largest costs, but an i128 can.
pub fn Device.cost(self, write_count: Size, byte_count: Size) -> i128 {
  i128(write_count) * @write_cost + i128(byte_count) * @byte_cost
}
