// Carries out a plan on a prefilled file.
//
// The system lets one core at a time write to a file. So the cores take turns at that, and
// meanwhile the others read their next loads, or send what has been written to the disk.
import cores
import io
import ./loads { Load, Loader }
import ./span { Positive, Span, are_aligned, covers }
import ./survey { Survey }

// A long write is made in pieces of about `piece_size` bytes. A sync begins after every
// `sync_size` bytes, so that the last one has little left to do.
// The cores are given up to `round_size` jobs at a time.
pub data Pace {
  piece_size: Positive = 1 << 20,
  sync_size: Positive = 32 << 20,
  round_size: Positive = 256,
}

// Copies the survey's writes from `source` to `target`, and syncs it.
pub fn apply(target: io.File, source: io.File, survey: Survey, pace: Pace = Pace {}) {
  // What reaches the disk is aligned too, and a success has been synced.
  claim before io.File.write_at(_, at, _) { at % survey.device.block_size == 0 }
  claim if succeeds { io.File.sync returned _ }

  // A block may be huge, and then only one is held at a time.
  block_size = survey.device.block_size
  round_size = if block_size > pace.piece_size { 1 } else { pace.round_size }
  var jobs = List<Job>(), unsynced: Size = 0
  for batch in 0..survey.batch_count() {
    invariant are_all_aligned(jobs, block_size)

    var loader = Loader.new(survey.plan(batch).writes, pace.piece_size, block_size)
    while loader.next() is some(load) {
      invariant are_all_aligned(jobs, block_size) and loader.block_size == block_size

      if unsynced >= pace.sync_size {
        jobs.push(:sync)
        unsynced = 0
      }

      unsynced += load.window.size()
      jobs.push(:load(load))
      if jobs.size >= round_size {
        run(target, source, jobs)
        jobs.clear()
      }
    }
  }

  run(target, source, jobs)
  target.sync()
}

type Job = load(Load) | sync

spec fn are_all_aligned(jobs: [Job], block_size: Positive) -> Bool {
  every job in jobs {
    job is not :load(load) or are_aligned(load.spans, block_size)
  }
}

fn run(target: io.File, source: io.File, jobs: [Job]) {
  with Turns = Writer {} {
    _ = cores.map(jobs, job => match job {
      :load(load) => Turns.write(target, load, read_load(source, load))
      :sync => target.sync()
    })
  }
}

// A turn lasts for a whole load. Competing for the system's lock at each small write would take
// twice as long.
locked port Turns = Writer { write }

type Writer {}

// This takes `edit self` so that it has the lock to itself.
// `bytes` are what the original has in the load's window.
fn Writer.write(edit self, target: io.File, load: Load, bytes: [u8]) fails io.Error {
  at = load.window.start
  for write in load.spans {
    target.write_at(write.start, bytes[write.start - at..write.end - at])
  }
}

fn read_load(source: io.File, load: Load) -> List<u8> {
  source.read_exact(load.window.start, load.window.size()) else fail source.error(:changed)
}
