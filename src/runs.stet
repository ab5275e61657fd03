// Finds the runs of filler in a whole file, on all cores.
import cores
import grants
import io
import ./holes
import ./reading { Division }
import ./scan
import ./span { Positive, Span }
import ./wanted { Wanted }

// Passes `add` the wanted runs of filler in `file`, some at a time and in order, and returns what
// it has made of `total`.
pub fn fold_runs<T: Owned>(
  file: io.File,
  place: grants.Readable,
  filler: u8,
  wanted: Wanted,
  take total: T,
  add: concurrent fn(edit T, [Span]),
  division: Division = Division {},
) -> T {
  var joiner = cores.fold(
    jobs(holes.in_file(file, place, wanted.file_size), wanted.file_size, division.job_size),
    :in_order,
    Joiner { total },
    job => match job {
      :stored(span) => read_fragments(file, span, filler, wanted, division.buffer_size)
      :hole(span) => if filler == 0 { [span] } else { [] }
    },
    (edit joiner, take fragments) => joiner.join(fragments, wanted, add),
  )

  joiner.close(wanted, add)
  take joiner.total
}

type Job = stored(Span) | hole(Span)

// Divides a whole file into jobs, in order. A hole is one job however large it is.
fn jobs(holes: [Span], file_size: Size, job_size: Positive) -> List<Job> {
  var jobs = List<Job>(), at: Size = 0
  for index in 0..=holes.size {
    end = holes.get(index)?.start else file_size
    for start in at..end by job_size {
      jobs.push(:stored(Span { start, end: min(start + job_size, end) }))
    }

    if holes.get(index) is some(hole) {
      jobs.push(:hole(hole))
      at = hole.end
    }
  }

  jobs
}

// A run that crosses from one job to the next comes out as a fragment from each.
fn read_fragments(
  file: io.File,
  job: Span,
  filler: u8,
  wanted: Wanted,
  buffer_size: Positive,
) -> List<Span> {
  var search = scan.Search.new(filler, wanted, job.start)
  reading.each_chunk(file, job, buffer_size, (_, bytes) => search.add(bytes))
  search.finish()
}

// Joins fragments that touch. The latest run stays open, since the next job may extend it.
type Joiner<T> { total: T, open: Span? = none }

// Takes in a job's fragments. All but the first and the last are whole runs, and wanted.
fn Joiner.join(edit self, fragments: [Span], wanted: Wanted, add: fn(edit T, [Span])) {
  first = fragments.first() else return
  if @open is some(run) and run.end == first.start {
    @open = Span { start: run.start, end: first.end }
  } else {
    @close(wanted, add)
    @open = first
  }

  if fragments.size > 1 {
    @close(wanted, add)
    add(edit @total, fragments[1..fragments.size - 1])
    @open = fragments[fragments.size - 1]
  }
}

fn Joiner.close(edit self, wanted: Wanted, add: fn(edit T, [Span])) {
  if @open.take() is some(run) and wanted.has(run) { add(edit @total, [run]) }
}
