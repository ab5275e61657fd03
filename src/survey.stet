// Reads a file once, for both its map and its plan.
//
// Only the runs are kept, packed in batches. A batch knows enough about those before it that its
// rows and its writes can be worked out alone, on any core.
import grants
import io
import ./packed { PackedSpans }
import ./plan { Device }
import ./runs
import ./span { Positive, Span }

// Where the map's rows and the plan's writes have got to.
data Progress { mapped: Size = 0, planned: Size = 0 }

type Batch { runs: PackedSpans, before: Progress }

pub type Survey {
  pub readonly file_size: Size,
  pub readonly min_run: Positive,  // the shortest run that the map shows
  pub readonly device: Device,
  batches: List<Batch> = [],
  progress: Progress = Progress {},  // after the latest batch
}

// Each batch but the last has `batch_size` runs.
pub fn Survey.read(
  file: io.File,
  place: grants.Readable,
  filler: u8,
  min_run: Positive,
  device: Device,
  batch_size: Positive = 1024,
) -> Survey {
  file_size = file.size()

  // A run that's too short for the map may still be worth skipping.
  builder = runs.fold_runs(
    file,
    place,
    file_size,
    filler,
    device.shortest_needed_run(min_run),
    run => run.size() >= min_run or device.gap_in(run, file_size) is not none,
    Builder { survey: Survey { file_size, min_run, device }, batch_size },
    (edit builder, more) => builder.add(more),
  )

  // The file has grown, or its size was never its length, as in /proc.
  if file.read_exact(file_size, 1) is not none { fail file.error(:changed) }

  builder.finish()
}

type Builder { survey: Survey, batch_size: Positive, runs: List<Span> = [] }

fn Builder.add(edit self, runs: [Span]) {
  var at: Size = 0
  while at < runs.size {
    if @runs.size == @batch_size {
      @survey.add_batch(@runs)
      @runs.clear()
    }

    more = runs[at..].first_items(@batch_size - @runs.size)
    @runs.extend(more)
    at += more.size
  }
}

fn Builder.finish(take self) -> Survey {
  @survey.add_batch(@runs)
  @survey
}

fn Survey.add_batch(edit self, runs: [Span]) {
  @batches.push(Batch { runs: PackedSpans.of(runs), before: @progress })
  @progress = Progress {
    mapped: runs.last_where(run => run.size() >= @min_run)?.end else @progress.mapped,
    planned: @device.last_gap_end(runs, @file_size) else @progress.planned,
  }
}

pub fn Survey.batch_count(self) -> Size { @batches.size }

// Returns the runs of up to `count` batches, from `first` on.
fn Survey.runs(self, first: Size, count: Positive) -> List<Span> {
  var runs = List<Span>()
  batches = @batches[first..].first_items(count)
  runs.reserve(batches.sum(batch => Int(batch.runs.count)))
  for batch in batches { batch.runs.unpack_into(edit runs) }
  runs
}

// Returns the end of the last long run before batch `first`, or 0, and then the long runs of up to
// `count` batches.
pub fn Survey.long_runs(self, first: Size, count: Positive = 1) -> (Size, List<Span>) {
  var runs = @runs(first, count)
  runs.retain(run => run.size() >= @min_run)
  (@batches[first].before.mapped, runs)
}

// Returns the data after the last long run, if there is any.
pub fn Survey.last_data(self) -> Span? {
  if @progress.mapped < @file_size {
    Span { start: @progress.mapped, end: @file_size }
  } else {
    none
  }
}

// Returns the stage of the plan that comes of up to `count` batches, from `first` on.
pub fn Survey.plan(self, first: Size, count: Positive = 1) -> plan.Stage {
  is_last = count >= @batches.size - first
  @device.plan_writes(@runs(first, count), @batches[first].before.planned, is_last, @file_size)
}
