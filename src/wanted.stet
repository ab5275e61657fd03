// Decides which runs of filler to keep, since a file can have millions that are of no use.
import ./plan { Device }
import ./span { Positive, Span }

// A run is wanted if the map shows it, or the plan skips it.
pub data Wanted { min_run: Positive, device: Device, file_size: Size }

pub fn Wanted.has(self, run: Span) -> Bool {
  claim result == @includes(run)

  run.size() >= @min_run or @device.gap_in(run, @file_size) is not none
}

// Returns the size below which a scan needn't look at a run that has data on both sides.
pub fn Wanted.min_inner_size(self) -> Positive {
  claim @has_none_inside_below(result)

  @device.shortest_needed_run(@min_run)
}

pub spec fn Wanted.includes(self, run: Span) -> Bool {
  run.end - run.start >= @min_run or @device.skips(run, @file_size)
}

pub spec fn Wanted.among(self, runs: [Span]) -> [Span] { runs.filter(run => @includes(run)) }

pub spec fn Wanted.has_none_inside_below(self, size: Int) -> Bool {
  every run: Span {
    if 0 < run.start and run.end < @file_size and @includes(run) { run.end - run.start >= size }
  }
}

// The runs that are dropped make no difference to the plan or the map.
pub proof fn dropped_runs_change_nothing(wanted: Wanted, runs: [Span]) {
  spec (device, size, kept) = (wanted.device, wanted.file_size, wanted.among(runs))
  claim device.plan_for(kept, size) == device.plan_for(runs, size)
  claim kept.filter(run => run.size() >= wanted.min_run)
    == runs.filter(run => run.size() >= wanted.min_run)

  same_gaps_are_skipped(wanted, runs)
}

proof fn same_gaps_are_skipped(wanted: Wanted, runs: [Span]) {
  spec (device, size, kept) = (wanted.device, wanted.file_size, wanted.among(runs))
  claim device.planned_end(kept, size, 0) == device.planned_end(runs, size, 0)
  claim device.closed_writes(kept, size, 0) == device.closed_writes(runs, size, 0)

  if runs.last() is some(last) {
    spec earlier = runs[..runs.size - 1]
    same_gaps_are_skipped(wanted, earlier)
  }
}
