// Inputs that several modules' tests share.
import ./plan { Device }
import ./span { Positive }
import ./wanted { Wanted }

// Wants just the runs of at least `min_run` bytes, since on this device nothing is worth skipping.
pub fn long_runs(min_run: Positive, file_size: Size) -> Wanted {
  Wanted { min_run, device: Device { block_size: 1, write_cost: 0, byte_cost: 0 }, file_size }
}
