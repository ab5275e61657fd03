// Reads a file once, for both its map and its plan.
//
// Only the runs are kept, packed in batches. A batch knows enough about those before it that its
// rows and its writes can be worked out alone, on any core.
import io
import ./packed { PackedSpans }
import ./plan { Device }
import ./runs
import ./span { Positive, Span }

// Where the map's rows and the plan's writes have got to.
data Progress { mapped: Size = 0, planned: Size = 0 }

type Batch { runs: PackedSpans, before: Progress, is_last: Bool }

pub type Survey {
  pub readonly file_size: Size,
  pub readonly min_run: Positive,  // the shortest run that the map shows
  pub readonly device: Device,
  batches: List<Batch> = [],
  progress: Progress = Progress {},  // after the latest batch
}

// A batch of `batch_size` runs is enough work to hand to a core, and its rows fit in a cache.
pub fn Survey.read(
  file: io.File,
  filler: u8,
  min_run: Positive,
  device: Device,
  batch_size: Positive = 2048,
) -> Survey {
  file_size = file.size()

  // A run that's too short for the map may still be worth skipping.
  builder = runs.fold_runs(
    file,
    file_size,
    filler,
    device.shortest_needed_run(min_run),
    run => run.size() >= min_run or device.gap_in(run, file_size) is not none,
    Builder { survey: Survey { file_size, min_run, device }, batch_size },
    (edit builder, more) => builder.add(more),
  )

  // The file has grown, or its size was never its length, as in /proc.
  if file.read_exact(file_size, 1) is not none { fail file.error(:changed) }

  builder.finish()
}

type Builder { survey: Survey, batch_size: Positive, runs: List<Span> = [] }

fn Builder.add(edit self, runs: [Span]) {
  var at: Size = 0
  while at < runs.size {
    if @runs.size == @batch_size {
      @survey.add_batch(@runs, false)
      @runs.clear()
    }

    more = runs[at..].first_items(@batch_size - @runs.size)
    @runs.extend(more)
    at += more.size
  }
}

fn Builder.finish(take self) -> Survey {
  @survey.add_batch(@runs, true)
  @survey
}

fn Survey.add_batch(edit self, runs: [Span], is_last: Bool) {
  @batches.push(Batch { runs: PackedSpans.of(runs), before: @progress, is_last })
  @progress = Progress {
    mapped: runs.last_where(run => run.size() >= @min_run)?.end else @progress.mapped,
    planned: @device.last_gap_end(runs, @file_size) else @progress.planned,
  }
}

pub fn Survey.batch_count(self) -> Size { @batches.size }

// Returns the end of the last long run before a batch, or 0, and the batch's own long runs.
pub fn Survey.long_runs(self, index: Size) -> (Size, List<Span>) {
  batch = @batches[index]
  var runs = batch.runs.unpack()
  runs.retain(run => run.size() >= @min_run)
  (batch.before.mapped, runs)
}

// Returns the data after the last long run, if there is any.
pub fn Survey.last_data(self) -> Span? {
  if @progress.mapped < @file_size {
    Span { start: @progress.mapped, end: @file_size }
  } else {
    none
  }
}

pub fn Survey.plan(self, index: Size) -> plan.Stage {
  batch = @batches[index]
  @device.plan_writes(batch.runs.unpack(), batch.before.planned, batch.is_last, @file_size)
}
