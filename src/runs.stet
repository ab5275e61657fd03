// Finds the runs of filler in a whole file, on all cores.
import cores
import grants
import io
import ./holes
import ./plain
import ./reading { Division }
import ./scan { Part }
import ./span { Positive, Span, are_in_order, are_within }
import ./wanted { Wanted }

part proofs/runs

// Scans `file` in parts, passes them to `add` in order, and returns what that has made of `total`.
pub fn fold_parts<T: Owned>(
  file: io.File,
  place: grants.Readable,
  filler: u8,
  wanted: Wanted,
  take total: T,
  add: concurrent fn(edit T, Part),
  division: Division = Division {},
) -> T {
  cores.fold(
    jobs(holes.in_file(file, place, wanted.file_size), wanted.file_size, division.job_size),
    :in_order,
    total,
    job => match job {
      :stored(span) => read_part(file, span, filler, wanted, division.buffer_size)
      :hole(span) => Part.of_zeros(span, filler, wanted)
    },
    (edit so_far, take part) => add(edit so_far, part),
  )
}

type Job = stored(Span) | hole(Span)

spec fn Job.span(self) -> Span {
  match self {
    :stored(span) | :hole(span) => span
  }
}

// Whether the jobs follow one another from 0 to `end`, with no byte left out or taken twice.
spec fn divide(jobs: [Job], end: Int) -> Bool {
  if jobs.is_empty() { return end == 0 }
  jobs[0].span().start == 0
    and jobs[jobs.size - 1].span().end == end
    and every i in 1..jobs.size { jobs[i].span().start == jobs[i - 1].span().end }
}

spec fn skip_only(jobs: [Job], holes: [Span]) -> Bool {
  every job in jobs { job is not :hole(span) or holes.has(span) }
}

// Divides a whole file into jobs, in order. A hole is one job however large it is.
fn jobs(holes: [Span], file_size: Size, job_size: Positive) -> List<Job> {
  proved require are_in_order(holes) and are_within(holes, 0, file_size)
  claim divide(result, file_size) and skip_only(result, holes)

  var jobs = List<Job>(), at: Size = 0
  for hole in holes {
    add_stored(edit jobs, at, hole.start, job_size)
    jobs.push(:hole(hole))
    at = hole.end
  }

  add_stored(edit jobs, at, file_size, job_size)
  jobs
}

fn add_stored(edit jobs: List<Job>, start: Size, end: Size, job_size: Positive) {
  proved require divide(jobs, start) and start <= end
  claim divide(jobs, end)
  claim every job in jobs { job is :stored(_) or (old jobs).has(job) }

  var at = start
  while at < end {
    next = min(at + job_size, end)
    jobs.push(:stored(Span { start: at, end: next }))
    at = next
  }
}

fn read_part(file: io.File, job: Span, filler: u8, wanted: Wanted, buffer_size: Positive) -> Part {
  claim never uses files except [files.read]
  claim if succeeds { result.start == job.start and result.end == job.end }
  claim every contents: List<u8> {
    if succeeds and io.holds(file.name, contents) {
      job.end <= contents.size and result.bytes[job.start..] == contents[job.start..job.end]
    }
  }

  var search = scan.Search.new(filler, wanted, job.start)
  var buffer = reading.buffer_for(job, buffer_size)
  while search.end < job.end {
    invariant search.start == job.start and search.end <= job.end
    invariant every contents: List<u8> {
      if io.holds(file.name, contents) and search.end > job.start {
        search.end <= contents.size
          and search.bytes()[job.start..] == contents[job.start..search.end]
      }
    }

    size = min(buffer.size, job.end - search.end)
    reading.read_chunk(file, search.end, edit buffer[..size])
    search.add(buffer[..size])
  }

  search.finish()
}

// Finds the runs that reach the edge of a part, given all of a file's parts in order.
pub type Joiner {
  pub readonly filler: u8,
  pub readonly wanted: Wanted,
  run_start: Size = 0,
  end: Size = 0,
  pub readonly bytes: ProofOnly<List<u8>> = proof_only([]),  // those of the parts so far
}
  claim @bytes.size == @end and @run_start == plain.run_start(@bytes, @filler, @end)

pub fn Joiner.new(filler: u8, wanted: Wanted) -> Joiner { Joiner { filler, wanted } }

// The wanted runs that a plain scan has finished, in the parts so far.
pub spec fn Joiner.ended_runs(self) -> [Span] {
  @wanted.among(plain.ended_runs(@bytes, @filler, @end))
}

// Takes in the next part, and returns the run that comes just before its own, if that's wanted.
pub fn Joiner.join(edit self, part: Part) -> Span? {
  require part.start == @end and part.filler == @filler and part.wanted == @wanted
  claim @bytes == old @bytes + part.bytes[part.start..]
  claim @ended_runs() == (old self).ended_runs() + listed(result) + part.runs

  spec joined = @bytes + part.bytes[part.start..]
  proof scan.later_bytes_change_nothing(@bytes, joined, @filler, @end)
  proof parts_join(part, joined, part.end)
  var run: Span? = none
  if part.data is some(data) {
    run = @run_before(data.start)
    @run_start = data.end
  }

  @end = part.end
  @bytes = proof_only(joined)
  run
}

// Returns the run at the end of the file, if that's wanted.
pub fn Joiner.last_run(self) -> Span? {
  require @end == @wanted.file_size
  claim @ended_runs() + listed(result) == @wanted.among(plain.runs(@bytes, @filler))

  @run_before(@end)
}

pub spec fn listed(run: Span?) -> [Span] {
  if run is some(span) { [span] } else { [] }
}

fn Joiner.run_before(self, end: Size) -> Span? {
  if @run_start >= end { return none }
  run = Span { start: @run_start, end }
  if @wanted.has(run) { run } else { none }
}
