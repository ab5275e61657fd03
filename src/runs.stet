// Finds the runs of filler in a whole file, on all cores.
import cores
import grants
import io
import ./holes
import ./reading { Division }
import ./scan { Part }
import ./span { Positive, Span }
import ./wanted { Wanted }

// Scans `file` in parts, passes them to `add` in order, and returns what that has made of `total`.
pub fn fold_parts<T: Owned>(
  file: io.File,
  place: grants.Readable,
  filler: u8,
  wanted: Wanted,
  take total: T,
  add: concurrent fn(edit T, Part),
  division: Division = Division {},
) -> T {
  cores.fold(
    jobs(holes.in_file(file, place, wanted.file_size), wanted.file_size, division.job_size),
    :in_order,
    total,
    job => match job {
      :stored(span) => read_part(file, span, filler, wanted, division.buffer_size)
      :hole(span) => Part.of_zeros(span, filler, wanted)
    },
    (edit so_far, take part) => add(edit so_far, part),
  )
}

type Job = stored(Span) | hole(Span)

// Divides a whole file into jobs, in order. A hole is one job however large it is.
fn jobs(holes: [Span], file_size: Size, job_size: Positive) -> List<Job> {
  var jobs = List<Job>(), at: Size = 0
  for index in 0..=holes.size {
    end = holes.get(index)?.start else file_size
    for start in at..end by job_size {
      jobs.push(:stored(Span { start, end: min(start + job_size, end) }))
    }

    if holes.get(index) is some(hole) {
      jobs.push(:hole(hole))
      at = hole.end
    }
  }

  jobs
}

fn read_part(file: io.File, job: Span, filler: u8, wanted: Wanted, buffer_size: Positive) -> Part {
  var search = scan.Search.new(filler, wanted, job.start)
  reading.each_chunk(file, job, buffer_size, (_, bytes) => search.add(bytes))
  search.finish()
}

// Finds the runs that reach the edge of a part, given all of a file's parts in order.
pub type Joiner { wanted: Wanted, run_start: Size = 0, end: Size = 0 }

pub fn Joiner.new(wanted: Wanted) -> Joiner { Joiner { wanted } }

// Takes in the next part, and returns the run that comes just before its own, if that's wanted.
pub fn Joiner.join(edit self, part: Part) -> Span? {
  require part.start == @end

  @end = part.end
  data = try part.data
  run = @run_before(data.start)
  @run_start = data.end
  run
}

// Returns the run at the end of the file, if that's wanted.
pub fn Joiner.last_run(self) -> Span? {
  require @end == @wanted.file_size

  @run_before(@end)
}

fn Joiner.run_before(self, end: Size) -> Span? {
  if @run_start >= end { return none }
  run = Span { start: @run_start, end }
  if @wanted.has(run) { run } else { none }
}
