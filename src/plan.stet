// Decides which gaps to skip, and so which writes to make.
//
// A plan is one write of the whole file, with gaps cut out of it. What a gap saves doesn't depend
// on any other gap, so skipping each one that saves something gives the cheapest plan.
import ./span { Positive, Span, are_in_order, are_within, covers }

part proofs/plan

pub type Cost = Int where it >= 0

// What's being written to. The two costs are in any one unit.
pub data Device {
  block_size: Positive,
  write_cost: Cost,
  byte_cost: Cost,
  whole_blocks: Bool = false,  // a write has to end on a block boundary, or with the file
}

// Returns the part of a run of filler that's worth skipping, if any.
pub fn Device.gap_in(self, run: Span, file_size: Size) -> Span? {
  claim (result is not none) == @skips(run, file_size)
  claim if result is some(gap) {
    gap.start == @gap_start(run) and gap.end == @gap_end(run, file_size)
  }

  // The write after a gap has to back up to a block boundary.
  end = if run.end == file_size { run.end } else { run.end - run.end % @block_size }
  if end <= run.start { return none }  // Most of a scan's runs stop here, so keep this path short.

  // The write before it may have to go on to one, and then the gap saves that much less.
  start = if @whole_blocks { run.start.round_up(@block_size) } else { run.start }
  if end <= start { return none }

  // A gap in the middle makes two writes of one. A gap at an end only shortens a write, and one
  // that's the whole file removes it.
  extra_writes = Int(run.start > 0) + Int(run.end < file_size) - 1
  is_cheaper = i128(end - start) * @byte_cost > i128(extra_writes) * @write_cost
  if is_cheaper { Span { start, end } } else { none }
}

// Returns the end of the last gap that's worth skipping in `runs`, if there is one.
pub fn Device.last_gap_end(self, runs: [Span], file_size: Size) -> Size? {
  claim every start: Size { (result else start) == @planned_end(runs, file_size, start) }

  for index, run in reverse runs {
    invariant every start: Size {
      @planned_end(runs, file_size, start) == @planned_end(runs[..index], file_size, start)
    }

    if @gap_in(run, file_size) is some(gap) { return gap.end }
  }

  none
}

// Returns the size of the shortest run that a scan has to find, so that it has both the runs of
// `min_run` bytes and every run between two writes that's worth skipping.
pub fn Device.shortest_needed_run(self, min_run: Positive) -> Positive {
  claim result <= min_run
  claim every size in 1..result { size * @byte_cost <= @write_cost }

  if @byte_cost == 0 { return min_run }
  longest_written_through = @write_cost / @byte_cost
  if longest_written_through < min_run { longest_written_through + 1 } else { min_run }
}

// The plan for the part of a file from `start` up to `end`, which may be empty.
pub type Stage { pub readonly start: Size, pub readonly end: Size, pub readonly writes: List<Span> }
  claim are_in_order(@writes) and are_within(@writes, @start, @end)

pub fn Stage.of(start: Size, end: Size, take writes: List<Span>) -> Stage {
  proved require are_in_order(writes) and are_within(writes, start, end)

  Stage { start, end, writes }
}

// Returns the stage of a file's plan that begins at `start`, which is 0 or the end of the stage
// before. `runs` are the file's next runs of filler, in order. A stage ends with the last gap that
// it skips, since the write after that may go on past these runs. The last one ends with the file.
pub fn Device.plan_writes(
  self,
  runs: [Span],
  start: Size,
  is_last: Bool,
  file_size: Size,
) -> Stage {
  require start == file_size or (start < file_size and start % @block_size == 0)
  require every run in runs { run.end <= file_size and (start == 0 or start < run.start) }
  require every i in 1..runs.size { runs[i - 1].end < runs[i].start }

  // It's a part of the plan that `plan_for` describes. promises.stet proves what that plan costs.
  spec open_start = @planned_end(runs, file_size, start)
  claim result.end == if is_last { file_size } else { open_start }
  claim result.writes
    == @closed_writes(runs, file_size, start) + span.between(open_start, result.end)

  // The stages follow one another to the end of the file.
  claim result.start == start and start <= result.end <= file_size
  claim result.end == file_size or (not is_last and result.end % @block_size == 0)

  // Every write starts on a block boundary, and stays in its stage.
  claim every write in result.writes {
    write.start % @block_size == 0 and start <= write.start and write.end <= result.end
  }

  // With whole blocks it ends on one too, or with the file.
  claim every write in result.writes { @may_end_at(write.end, file_size) }

  // No data is lost: a byte that isn't written is in a run of filler.
  claim every at in start..result.end { covers(result.writes, at) or covers(runs, at) }

  var writes = List<Span>(), end = start
  writes.reserve(runs.size + 1)
  for index, run in runs {
    invariant end == @planned_end(runs[..index], file_size, start)
    invariant if index == 0 { end == start } else { start <= end <= runs[index - 1].end }

    gap = @gap_in(run, file_size) else continue
    if end < gap.start { writes.push(Span { start: end, end: gap.start }) }
    end = gap.end
  }

  if is_last and end < file_size {
    writes.push(Span { start: end, end: file_size })
    end = file_size
  }

  Stage { start, end, writes }
}

// Returns the parts of the stage that aren't written.
pub fn Stage.gaps(self) -> List<Span> {
  claim are_in_order(result) and are_within(result, @start, @end)
  claim every at in @start..@end { covers(result, at) != covers(@writes, at) }

  span.complement(@writes, @start, @end)
}

// The plan for a whole file that has these runs of filler.
pub spec fn Device.plan_for(self, runs: [Span], file_size: Size) -> [Span] {
  @closed_writes(runs, file_size, 0) + span.between(@planned_end(runs, file_size, 0), file_size)
}

// The writes from `start` up to the last gap that's skipped in `runs`.
pub spec fn Device.closed_writes(self, runs: [Span], file_size: Size, start: Size) -> [Span] {
  run = runs.last() else return []
  earlier = runs[..runs.size - 1]
  if not @skips(run, file_size) { return @closed_writes(earlier, file_size, start) }
  @closed_writes(earlier, file_size, start)
    + span.between(@planned_end(earlier, file_size, start), @gap_start(run))
}

// The end of the last gap that's skipped in `runs`, or else `start`.
pub spec fn Device.planned_end(self, runs: [Span], file_size: Size, start: Size) -> Size {
  run = runs.last() else return start
  if @skips(run, file_size) { return @gap_end(run, file_size) }
  @planned_end(runs[..runs.size - 1], file_size, start)
}

// Whether skipping the filler in this run lowers the cost.
pub spec fn Device.skips(self, run: Span, file_size: Size) -> Bool {
  gap_size = @gap_end(run, file_size) - @gap_start(run)
  saving = gap_size * @byte_cost
  gap_size > 0 and match (run.start > 0, run.end < file_size) {
    (true, true) => saving > @write_cost
    (false, false) => saving + @write_cost > 0
    else => saving > 0
  }
}

pub spec fn Device.may_end_at(self, end: Int, file_size: Int) -> Bool {
  not @whole_blocks or end % @block_size == 0 or end == file_size
}

pub spec fn Device.gap_start(self, run: Span) -> Int {
  if @whole_blocks { @boundary_after(run.start) } else { run.start }
}

pub spec fn Device.gap_end(self, run: Span, file_size: Size) -> Size {
  if run.end == file_size { run.end } else { @boundary_before(run.end) }
}

pub spec fn Device.boundary_before(self, at: Int) -> Int { at / @block_size * @block_size }

pub spec fn Device.boundary_after(self, at: Size) -> Int {
  claim result % @block_size == 0 and at <= result < at + @block_size

  if at % @block_size == 0 { at } else { @boundary_before(at) + @block_size }
}

// An Int couldn't hold the largest costs, but an i128 can.
pub fn Device.cost(self, write_count: Size, byte_count: Size) -> i128 {
  i128(write_count) * @write_cost + i128(byte_count) * @byte_cost
}

pub spec fn Device.cost_of(self, writes: [Span]) -> Int {
  writes.size * @write_cost + span.size_of(writes) * @byte_cost
}
