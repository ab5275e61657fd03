// Lemmas about the plan's spec functions.
part of plan

// Planning `later` from where `earlier` left off is the same as planning both at once.
pub proof fn stages_join(device: Device, earlier: [Span], later: [Span], file_size: Size) {
  spec middle = device.planned_end(earlier, file_size, 0)
  claim device.planned_end(earlier + later, file_size, 0)
    == device.planned_end(later, file_size, middle)
  claim device.closed_writes(earlier + later, file_size, 0)
    == device.closed_writes(earlier, file_size, 0) + device.closed_writes(later, file_size, middle)

  if later.size > 0 {
    stages_join(device, earlier, later[..later.size - 1], file_size)
  }
}
