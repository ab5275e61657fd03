// Carries out a plan on a prefilled file.
//
// The system lets one core at a time write to a file. So the cores take turns at that, and
// meanwhile the others read their next loads, or send what has been written to the disk.
import cores
import io
import ./loads { Load, Loader }
import ./span { Positive, Span }

// A long write is made in pieces of about `piece_size` bytes. A sync begins after every
// `sync_size` bytes, so that the last one has little left to do.
pub data Pace { piece_size: Positive = 1 << 20, sync_size: Positive = 32 << 20 }

// Copies the writes, which come in batches and in order, from `source` to `target`, and syncs it.
pub fn apply(
  target: io.File,
  source: io.File,
  block_size: Positive,
  batch_count: Size,
  writes_of: concurrent fn(Size) -> List<Span>,
  pace: Pace = Pace {},
) {
  // What reaches the disk is aligned too, and a success has been synced.
  claim before io.File.write_at(_, at, _) { at % block_size == 0 }
  claim if succeeds { io.File.sync returned _ }

  // The pieces are whole blocks, so that each of them is aligned too.
  if block_size > pace.piece_size {
    // A block may be huge, so only one is held at a time.
    var loader = Loader.new(batch_count, block_size)
    while loader.next(writes_of) is some(load) {
      write_load(target, load, read_load(source, load), block_size)
    }
  } else {
    loader = Loader.new(batch_count, pace.piece_size - pace.piece_size % block_size)
    with Turns = Writer {} {
      _ = cores.fold_stream(
        Schedule { loader, sync_size: pace.sync_size },
        (edit schedule) => schedule.next(writes_of),
        :any_order,
        0,
        job => match job {
          :load(load) => Turns.write(target, load, read_load(source, load), block_size)
          :sync => target.sync()
        },
        (edit _, take _) => {},
      )
    }
  }

  target.sync()
}

type Job = load(Load) | sync

type Schedule { loader: Loader, sync_size: Positive, unsynced: Size = 0 }

fn Schedule.next(edit self, writes_of: fn(Size) -> List<Span>) -> Job? {
  if @unsynced >= @sync_size {
    @unsynced = 0
    return :sync
  }

  load = try @loader.next(writes_of)
  @unsynced += load.window.size()
  :load(load)
}

// A turn lasts for a whole load. Competing for the system's lock at each small write would take
// twice as long.
locked port Turns = Writer { write }

type Writer {}

// This takes `edit self` so that it has the lock to itself.
fn Writer.write(edit self, target: io.File, load: Load, bytes: [u8], block_size: Positive)
    fails io.Error {
  write_load(target, load, bytes, block_size)
}

fn read_load(source: io.File, load: Load) -> List<u8> {
  source.read_exact(load.window.start, load.window.size()) else fail source.error(:changed)
}

// `bytes` are what the original has in the load's window.
fn write_load(target: io.File, load: Load, bytes: [u8], block_size: Positive) {
  require every write in load.spans { write.start % block_size == 0 }

  at = load.window.start
  for write in load.spans {
    target.write_at(write.start, bytes[write.start - at..write.end - at])
  }
}
