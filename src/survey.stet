// Reads a file once, for both its map and its plan.
//
// Only the runs are kept, in compact batches. A batch knows enough about those before it that its
// rows and its writes can be worked out alone, on any core.
import grants
import io
import ./compact_spans { CompactSpans }
import ./plain
import ./plan { Device }
import ./planned { Planned }
import ./promises
import ./runs { Joiner }
import ./scan { Part }
import ./span { Positive, Span }
import ./wanted { Wanted }

// Where the map's rows and the plan's writes have got to.
data Progress { mapped: Size = 0, planned: Size = 0 }

type Batch { runs: CompactSpans, before: Progress }

pub type Survey {
  pub readonly file_size: Size,
  pub readonly min_run: Positive,  // the shortest run that the map shows
  pub readonly device: Device,
  // the file, once it has all been scanned
  pub readonly bytes: ProofOnly<List<u8>> = proof_only([]),
  batches: List<Batch> = [],
  progress: Progress = Progress {},  // after the latest batch
}
  claim every index, batch in @batches { @is_progress(batch.before, runs_in(@batches[..index])) }
  claim @is_progress(@progress, runs_in(@batches))

spec fn runs_in(batches: [Batch]) -> [Span] { batches.flat_map(batch => batch.runs.spans) }

spec fn Survey.is_progress(self, progress: Progress, runs: [Span]) -> Bool {
  progress.mapped == (@long_ones(runs).last()?.end else 0)
    and progress.planned == @device.planned_end(runs, @file_size, 0)
}

spec fn Survey.long_ones(self, runs: [Span]) -> [Span] {
  runs.filter(run => run.size() >= @min_run)
}

// All the runs that have been kept.
pub spec fn Survey.kept_runs(self) -> [Span] { runs_in(@batches) }

// The long runs in the first `count` batches.
pub spec fn Survey.mapped_runs(self, count: Int) -> [Span] {
  @long_ones(runs_in(@batches[..count.clamp(0, @batches.size)]))
}

// The writes in the first `count` stages. All the stages together are the whole file's plan.
pub spec fn Survey.planned_writes(self, count: Int) -> [Span] {
  if count <= 0 { return [] }
  if count >= @batches.size { return @device.plan_for(@kept_runs(), @file_size) }
  @device.closed_writes(runs_in(@batches[..count]), @file_size, 0)
}

// Where the first `count` stages end.
pub spec fn Survey.planned_end(self, count: Int) -> Size {
  if count <= 0 { return 0 }
  if count >= @batches.size { return @file_size }
  @device.planned_end(runs_in(@batches[..count]), @file_size, 0)
}

// Whether the batches add up to the plain scan's long runs, and the stages to the plan that
// promises.stet is about.
pub spec fn Survey.is_right(self, filler: u8) -> Bool {
  @batches.size > 0
    and @bytes.size == @file_size
    and @mapped_runs(@batches.size) == @long_ones(plain.runs(@bytes, filler))
    and @planned_writes(@batches.size) == promises.plan_of(@device, @bytes, filler)
}

// Each batch but the last has `batch_size` runs.
pub fn Survey.read(
  file: io.File,
  place: grants.Readable,
  filler: u8,
  min_run: Positive,
  device: Device,
  batch_size: Positive = 1024,
) -> Survey {
  claim if succeeds {
    result.is_right(filler) and result.min_run == min_run and result.device == device
  }

  file_size = file.size()
  wanted = Wanted { min_run, device, file_size }
  builder = runs.fold_parts(
    file,
    place,
    filler,
    wanted,
    Builder {
      joiner: Joiner.new(filler, wanted),
      batcher: Batcher { survey: Survey { file_size, min_run, device }, batch_size },
    },
    (edit builder, part) => builder.add(part),
  )

  // The file has grown, or its size was never its length, as in /proc.
  if file.read_exact(file_size, 1) is not none { fail file.error(:changed) }

  builder.finish()
}

type Builder { joiner: Joiner, batcher: Batcher }
  claim @batcher.all_runs() == @joiner.ended_runs()
  claim @batcher.survey.min_run == @joiner.wanted.min_run
  claim @batcher.survey.device == @joiner.wanted.device
  claim @batcher.survey.file_size == @joiner.wanted.file_size

fn Builder.add(edit self, part: Part) {
  if @joiner.join(part) is some(run) { @batcher.add([run]) }
  @batcher.add(part.runs)
}

fn Builder.finish(take self) -> Survey {
  claim result.is_right(@joiner.filler)
  claim result.min_run == @joiner.wanted.min_run and result.device == @joiner.wanted.device

  Builder { joiner, batcher } = take self
  var last_batcher = batcher
  if joiner.last_run() is some(run) { last_batcher.add([run]) }
  proof wanted.dropped_runs_change_nothing(joiner.wanted, plain.runs(joiner.bytes, joiner.filler))
  Survey { ..last_batcher.finish(), bytes: joiner.bytes }
}

// Holds `runs` until there are enough for a batch.
type Batcher { survey: Survey, batch_size: Positive, runs: List<Span> = [] }

spec fn Batcher.all_runs(self) -> [Span] { @survey.kept_runs() + @runs }

fn Batcher.add(edit self, runs: [Span]) {
  claim @all_runs() == (old self).all_runs() + runs

  var at: Size = 0
  while at < runs.size {
    if @runs.size == @batch_size {
      @survey.add_batch(@runs)
      @runs.clear()
    }

    more = runs[at..].first_items(@batch_size - @runs.size)
    @runs.extend(more)
    at += more.size
  }
}

fn Batcher.finish(take self) -> Survey {
  claim result.kept_runs() == @all_runs() and result.batches.size > 0

  @survey.add_batch(@runs)
  @survey
}

fn Survey.add_batch(edit self, runs: [Span]) {
  claim @kept_runs() == (old self).kept_runs() + runs

  proof plan.stages_join(@device, @kept_runs(), runs, @file_size)
  @batches.push(Batch { runs: CompactSpans.of(runs), before: @progress })
  @progress = Progress {
    mapped: runs.last_where(run => run.size() >= @min_run)?.end else @progress.mapped,
    planned: @device.last_gap_end(runs, @file_size) else @progress.planned,
  }
}

pub fn Survey.batch_count(self) -> Size { @batches.size }

// Returns the runs of up to `count` batches, from `first` on.
fn Survey.runs(self, first: Size, count: Positive) -> List<Span> {
  claim result == runs_in(@batches[first..min(first + count, @batches.size)])

  var runs = List<Span>()
  batches = @batches[first..].first_items(count)
  runs.reserve(batches.sum(batch => Int(batch.runs.count)))
  for batch in batches { batch.runs.append_to(edit runs) }

  runs
}

// Returns the end of the last long run before batch `first`, or 0, and then the long runs of up to
// `count` batches.
pub fn Survey.long_runs(self, first: Size, count: Positive = 1) -> (Size, List<Span>) {
  claim result.0 == (@mapped_runs(first).last()?.end else 0)
  claim @mapped_runs(first) + result.1 == @mapped_runs(first + count)

  var runs = @runs(first, count)
  runs.retain(run => run.size() >= @min_run)
  (@batches[first].before.mapped, runs)
}

// Returns the data after the last long run, if there is any.
pub fn Survey.last_data(self) -> Span? {
  spec mapped = @mapped_runs(@batches.size).last()?.end else 0
  claim (result is none) == (mapped >= @file_size)
  claim if result is some(last) { last.start == mapped and last.end == @file_size }

  if @progress.mapped < @file_size {
    Span { start: @progress.mapped, end: @file_size }
  } else {
    none
  }
}

// Returns the stage of the plan that comes of up to `count` batches, from `first` on.
pub fn Survey.plan(self, first: Size, count: Positive = 1) -> plan.Stage {
  require first < @batches.size

  // The stages join up, however many batches go into each.
  claim result.start == @planned_end(first) and result.end == @planned_end(first + count)
  claim @planned_writes(first) + result.writes == @planned_writes(first + count)
  claim span.are_aligned(result.writes, @device.block_size)
  claim @planned_writes(first + count).is_prefix_of(@planned_writes(@batches.size))

  spec next = min(first + count, @batches.size)
  prove runs_in(@batches[..next]) == runs_in(@batches[..first]) + runs_in(@batches[first..next])
  proof plan.stages_join(
    @device,
    runs_in(@batches[..first]),
    runs_in(@batches[first..next]),
    @file_size,
  )
  proof plan.stages_join(@device, runs_in(@batches[..next]), runs_in(@batches[next..]), @file_size)
  is_last = count >= @batches.size - first
  @device.plan_writes(@runs(first, count), @batches[first].before.planned, is_last, @file_size)
}

pub Survey is Planned {
  fn device(self) -> Device { @device }
  fn file_size(self) -> Size { @file_size }
  fn batch_count(self) -> Size { @batch_count() }
  spec fn planned_writes(self, count: Int) -> [Span] { @planned_writes(count) }
  spec fn planned_end(self, count: Int) -> Size { @planned_end(count) }
  fn plan(self, first: Size, count: Positive) -> plan.Stage { @plan(first, count) }
  spec fn offset_of(self, at: Int) -> Int { at }
  fn shifts(self, _batch: Size, writes: [Span]) -> List<Int> { List.filled(writes.size, 0) }
}
