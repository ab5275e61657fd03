// Inputs that several modules' tests share.
import grants
import io
import ./plan { Device }
import ./span { Positive }
import ./survey { Survey }
import ./wanted { Wanted }

// Wants just the runs of at least `min_run` bytes, since on this device nothing is worth skipping.
pub fn long_runs(min_run: Positive, file_size: Size) -> Wanted {
  Wanted { min_run, device: Device { block_size: 1, write_cost: 0, byte_cost: 0 }, file_size }
}

// Surveys the file "in", for a plan that skips every gap that it can. Each run is a batch.
pub fn survey_of_in(filler: u8, block_size: Positive, whole_blocks: Bool = false) -> Survey {
  device = Device { block_size, write_cost: 0, byte_cost: 1, whole_blocks }
  Survey.read(io.open("in"), grants.readable("in"), filler, 1, device, batch_size: 1)
}
