// Decides which gaps to skip, and so which writes to make.
//
// A plan is one write of the whole file, with gaps cut out of it. What a gap saves doesn't depend
// on any other gap, so skipping each one that saves something gives the cheapest plan.
import ./span { Positive, Span }

pub type Cost = Int where it >= 0

// What's being written to. The two costs are in any one unit.
pub data Device { block_size: Positive, write_cost: Cost, byte_cost: Cost }

// Returns the part of a run of filler that's worth skipping, if any.
pub fn Device.gap_in(self, run: Span, file_size: Size) -> Span? {
  // The write after a gap has to back up to a block boundary.
  end = if run.end == file_size { run.end } else { run.end - run.end % @block_size }
  if end <= run.start { return none }

  // A gap in the middle makes two writes of one. A gap at an end only shortens a write, and one
  // that's the whole file removes it.
  extra_writes = Int(run.start > 0) + Int(run.end < file_size) - 1
  is_cheaper = i128(end - run.start) * @byte_cost > i128(extra_writes) * @write_cost
  if is_cheaper { Span { start: run.start, end } } else { none }
}

// Returns the size of the shortest run that a scan has to find, so that it has both the runs of
// `min_run` bytes and every run between two writes that's worth skipping.
pub fn Device.shortest_needed_run(self, min_run: Positive) -> Positive {
  if @byte_cost == 0 { return min_run }
  longest_written_through = @write_cost / @byte_cost
  if longest_written_through < min_run { longest_written_through + 1 } else { min_run }
}

// Returns the writes that reproduce a file, in order. `runs` are its runs of filler, in order.
pub fn Device.plan_writes(self, runs: [Span], file_size: Size) -> List<Span> {
  var writes = List<Span>(), start: Size = 0
  for run in runs {
    gap = @gap_in(run, file_size) else continue
    if start < gap.start { writes.push(Span { start, end: gap.start }) }
    start = gap.end
  }

  if start < file_size { writes.push(Span { start, end: file_size }) }
  writes
}

// An Int couldn't hold the largest costs, but an i128 can.
pub fn Device.cost(self, write_count: Size, byte_count: Size) -> i128 {
  i128(write_count) * @write_cost + i128(byte_count) * @byte_cost
}
