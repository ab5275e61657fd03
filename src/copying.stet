// Carries out a plan on a prefilled file.
//
// The system lets one core at a time write to a file. So the cores take turns at that, and
// meanwhile the others read their next loads, or send what has been written to the disk.
import cores
import io
import ./loads { Load, Loader }
import ./planned { Planned, are_shifted }
import ./span { Positive, Span, are_aligned, covers, ends_one_of }

// A long write is made in pieces of about `piece_size` bytes. A sync begins after every
// `sync_size` bytes, so that the last one has little left to do. The cores are given about
// `round_size` jobs at a time, in a list, since a proof can't follow a job through a stream.
pub data Pace {
  piece_size: Positive = 1 << 20,
  sync_size: Positive = 32 << 20,
  round_size: Positive = 256,
}

// Copies the plan's writes to `target`, and syncs it. `source` is the original or the pack that the
// plan came from.
pub fn apply(target: io.File, source: io.File, planned: any Planned, pace: Pace = Pace {}) {
  spec writes = planned.planned_writes(planned.batch_count())

  // Every piece of a write is aligned, and has only bytes that the plan writes.
  claim before io.File.write_at(_, at, _) { at % planned.device().block_size == 0 }
  claim before io.File.write_at(_, at, data) { is_planned(writes, at, at + data.size) }

  // It only stops partway through a block where one of the plan's writes does.
  claim before io.File.write_at(_, at, data) {
    ends_block_or_write(writes, at + data.size, planned.device().block_size)
  }

  // It goes to the target, and is what was read from where the source has those bytes.
  claim never uses files except [files.read, io.File.write_at, io.File.sync]
  claim before io.File.write_at(file, at, data) {
    file.name == target.name and any io.File.read_exact(from, start, _) returned some(bytes) {
      from.name == source.name
        and every index, byte in data { bytes.get(planned.offset_of(at + index) - start) == byte }
    }
  }

  // After a success, all of the plan has been written, and then the target has been synced.
  claim if succeeds {
    every at: Size { not covers(writes, at) or is_written(at) }
  }

  claim if succeeds {
    after run returned _ {
      any io.File.sync(file) returned _ { file.name == target.name }
    }
  }

  claim never uses io.File.write_at except [run]

  // A block may be huge, and then only one is held at a time.
  block_size = planned.device().block_size
  round_size = if block_size > pace.piece_size { 1 } else { pace.round_size }
  var jobs = List<Job>(), unsynced: Size = 0
  for batch in 0..planned.batch_count() {
    invariant follow_plan(jobs, writes, block_size) and are_located(jobs, planned)
    invariant every at: Size {
      not covers(planned.planned_writes(batch), at) or is_written(at) or is_due(jobs, at)
    }

    stage = planned.plan(batch, 1)
    shifts = planned.shifts(batch, stage.writes)
    var loader = Loader.new(stage.writes, pace.piece_size, block_size)
    while loader.next() is some(load) {
      invariant follow_plan(jobs, writes, block_size) and loader.block_size == block_size
      invariant are_located(jobs, planned) and are_shifted(planned, loader.uncut, shifts)
      invariant every span in loader.uncut { ends_one_of(writes, span.end) }
      invariant every at: Size { not covers(loader.left(), at) or covers(writes, at) }
      invariant every at: Size {
        not covers(planned.planned_writes(batch + 1), at)
          or is_written(at)
          or is_due(jobs, at)
          or covers(loader.left(), at)
      }

      if unsynced >= pace.sync_size {
        jobs.push(:sync)
        unsynced = 0
      }

      unsynced += load.window.size()
      load_shifts = copy shifts[load.first_index..load.first_index + load.spans.size]
      prove are_shifted(planned, load.spans, load_shifts)
      jobs.push(:load(load, load_shifts))
      if jobs.size >= round_size {
        run(target, source, planned.file_size(), jobs)
        jobs.clear()
      }
    }
  }

  run(target, source, planned.file_size(), jobs)
  target.sync()
}

// A load's `shifts` say how much further on the source has each of its spans.
type Job = load(Load, shifts: List<Int>) | sync

fn run(target: io.File, source: io.File, file_size: Size, jobs: [Job]) {
  claim if succeeds {
    every job in jobs { job is not :load(load, _) or are_written(load.spans) }
  }

  with Turns = Writer {} {
    _ = cores.map(jobs, job => match job {
      :load(load, shifts) => copy_load(target, source, file_size, load, shifts)
      :sync => target.sync()
    })
  }
}

fn copy_load(target: io.File, source: io.File, file_size: Size, load: Load, shifts: [Int]) {
  (start, end) = (load.window.start + shifts[0], load.window.end + shifts[shifts.size - 1])
  bytes = source.read_exact(start, end - start) else fail source.error(:changed)

  // Writing the last byte would give a target that has been cut its size back, but not its filler.
  if load.window.end == file_size and target.size() < file_size { fail target.error(:changed) }
  Turns.write(target, load, shifts, start, bytes)
}

// A turn lasts for a whole load. Competing for the system's lock at each small write would take
// twice as long.
locked port Turns = Writer { write }

type Writer {}

// This takes `edit self` so that it has the lock to itself.
// `bytes` are what the source has at `start`.
fn Writer.write(edit self, target: io.File, load: Load, shifts: [Int], start: Int, bytes: [u8])
    fails io.Error {
  for index, write in load.spans {
    at = write.start + shifts[index] - start
    target.write_at(write.start, bytes[at..at + write.size()])
  }
}

spec fn is_written(at: Int) -> Bool {
  any io.File.write_at(_, start, data) returned _ { start <= at < start + data.size }
}

spec fn are_written(spans: [Span]) -> Bool {
  every span in spans {
    any io.File.write_at(_, start, data) returned _ {
      start == span.start and start + data.size == span.end
    }
  }
}

spec fn is_planned(planned: [Span], start: Int, end: Int) -> Bool {
  every at in start..end { covers(planned, at) }
}

spec fn ends_block_or_write(planned: [Span], end: Int, block_size: Positive) -> Bool {
  end % block_size == 0 or ends_one_of(planned, end)
}

spec fn is_due(jobs: [Job], at: Int) -> Bool {
  any job in jobs { job is :load(load, _) and covers(load.spans, at) }
}

spec fn are_located(jobs: [Job], planned: any Planned) -> Bool {
  every job in jobs {
    job is not :load(load, shifts) or are_shifted(planned, load.spans, shifts)
  }
}

spec fn follow_plan(jobs: [Job], planned: [Span], block_size: Positive) -> Bool {
  every job in jobs {
    job is not :load(load, _)
      or (are_aligned(load.spans, block_size) and every span in load.spans {
        is_planned(planned, span.start, span.end)
          and ends_block_or_write(planned, span.end, block_size)
      })
  }
}
