// Reads a file once, for both its map and its plan.
import io
import ./plan { Device }
import ./runs
import ./span { Positive, Span }

pub data Survey {
  file_size: Size,
  long_runs: List<Span>,  // the runs that the map shows
  writes: List<Span>,
}

pub fn Survey.read(file: io.File, filler: u8, min_run: Positive, device: Device) -> Survey {
  file_size = file.size()

  // A run that's too short for the map may still be worth skipping.
  var found = runs.read_runs(
    file,
    file_size,
    filler,
    device.shortest_needed_run(min_run),
    run => run.size() >= min_run or device.gap_in(run, file_size) is not none,
  )

  // The file has grown, or its size was never its length, as in /proc.
  if file.read_exact(file_size, 1) is not none { fail file.error(:changed) }

  writes = device.plan_writes(found, file_size)
  found.retain(run => run.size() >= min_run)
  Survey { file_size, long_runs: found, writes }
}
