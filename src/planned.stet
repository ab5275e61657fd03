// What it takes to print a plan or carry it out, whether it comes of a survey or a pack.
//
// A file can have millions of runs, so each step takes it a piece at a time. In the work's order:
// - A part (scan.stet) is a few MiB of the original, or one hole. A core scans it for runs, and
//   those that cross its edges are joined up in runs.stet.
// - A batch (survey.stet, pack_reading.stet) is a fixed number of those runs, whichever parts they
//   came from, or of a pack's writes. Only the batches are kept for the whole file.
// - A stage (plan.stet) is the piece of the plan that comes of one batch, or of several in a row.
//   It's worked out whenever it's needed. The stages follow one another to the end of the file.
// - A load (loads.stet) is as much of one stage as a core takes on at once: writes that it copies,
//   or gaps that it checks. Those that are close together share a load, and a long one is cut up.
import ./plan { Device, Stage }
import ./span { Positive, Span }

// A whole file's plan, which is kept in batches, and given out in stages.
pub trait Planned {
  pure device(self) -> Device
  pure file_size(self) -> Size
  pure batch_count(self) -> Size

  // The writes of the first `count` batches, and where their stages end.
  spec planned_writes(self, count: Int) -> [Span]
  spec planned_end(self, count: Int) -> Size

  // Returns the stage that comes of up to `count` batches, from `first` on.
  pure plan(self, first: Size, count: Positive) -> Stage
    require first < @batch_count()
    claim result.start == @planned_end(first) and result.end == @planned_end(first + count)
    claim @planned_writes(first) + result.writes == @planned_writes(first + count)
    claim span.are_aligned(result.writes, @device().block_size)
    claim @planned_writes(first + count).is_prefix_of(@planned_writes(@batch_count()))

  // Where the file that the plan came from has the original's byte at `at`, which the plan writes.
  spec offset_of(self, at: Int) -> Int

  // For each of a batch's `writes`, returns how much further on that file has its bytes.
  pure shifts(self, batch: Size, writes: [Span]) -> List<Int>
    proved require batch < @batch_count()
    proved require @planned_writes(batch) + writes == @planned_writes(batch + 1)
    claim are_shifted(self, writes, result)
}

pub spec fn are_shifted(planned: any Planned, spans: [Span], shifts: [Int]) -> Bool {
  shifts.size == spans.size and every index, span in spans {
    every at in span.start..span.end { planned.offset_of(at) == at + shifts[index] }
  }
}
