// Finds the runs of filler in a whole file, on all cores.
import cores
import io
import ./holes
import ./reading { Division }
import ./scan
import ./span { Positive, Span }

// Passes `add` each run of filler in the first `size` bytes of `file` that `is_wanted` accepts, in
// order, and returns what it has made of `total`. A run of fewer than `min_size` bytes may be
// missed, unless it's at either end of the file.
pub fn fold_runs<T: Owned>(
  file: io.File,
  size: Size,
  filler: u8,
  min_size: Positive,
  is_wanted: concurrent fn(Span) -> Bool,
  take total: T,
  add: concurrent fn(edit T, Span),
  division: Division = Division {},
) -> T {
  var joiner = cores.fold(
    jobs(holes.in_file(file, size), size, division.job_size),
    :in_order,
    Joiner { total },
    job => match job {
      :stored(span) => read_fragments(file, span, filler, min_size, is_wanted, division.buffer_size)
      :hole(span) => if filler == 0 { [span] } else { [] }
    },
    (edit joiner, take fragments) => for fragment in fragments {
      if joiner.join(fragment) is some(run) and is_wanted(run) { add(edit joiner.total, run) }
    },
  )

  if joiner.open is some(run) and is_wanted(run) { add(edit joiner.total, run) }
  take joiner.total
}

type Job = stored(Span) | hole(Span)

// Divides a whole file into jobs, in order. A hole is one job however large it is.
fn jobs(holes: [Span], file_size: Size, job_size: Positive) -> List<Job> {
  var jobs = List<Job>(), at: Size = 0
  for index in 0..=holes.size {
    end = holes.get(index)?.start else file_size
    for start in at..end by job_size {
      jobs.push(:stored(Span { start, end: min(start + job_size, end) }))
    }

    if holes.get(index) is some(hole) {
      jobs.push(:hole(hole))
      at = hole.end
    }
  }

  jobs
}

// A run that crosses from one buffer to the next comes out as a fragment from each.
fn read_fragments(
  file: io.File,
  job: Span,
  filler: u8,
  min_size: Positive,
  is_wanted: fn(Span) -> Bool,
  buffer_size: Positive,
) -> List<Span> {
  var fragments = List<Span>()
  reading.each_chunk(file, job, buffer_size, (at, bytes) => {
    for run in scan.find_runs(bytes, filler, min_size) {
      // A job can have millions of short runs, so the ones that can't grow are judged at once.
      fragment = Span { start: at + run.start, end: at + run.end }
      if run.start == 0 or run.end == bytes.size or is_wanted(fragment) { fragments.push(fragment) }
    }
  })

  fragments
}

// Joins fragments that touch. The latest run stays open, since the next fragment may extend it.
type Joiner<T> { total: T, open: Span? = none }

// Returns the run that was open, if `fragment` doesn't extend it.
inline fn Joiner.join(edit self, fragment: Span) -> Span? {
  if @open is some(run) and run.end == fragment.start {
    @open = Span { start: run.start, end: fragment.end }
    return none
  }

  replace(edit @open, fragment)
}
