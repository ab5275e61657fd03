// The plain scan that SPEC.md names, which looks at one byte at a time. Only claims use it.
import ./span { Span }

// Every run of filler in `bytes`, in order.
pub spec fn runs(bytes: [u8], filler: u8) -> [Span] {
  require bytes.size <= 1 << 56

  ended_runs(bytes, filler, bytes.size) + run_before(bytes, filler, bytes.size)
}

// The runs that are ended by data in the first `count` bytes.
pub spec fn ended_runs(bytes: [u8], filler: u8, count: Size) -> [Span] {
  if count == 0 { return [] }
  if not is_data(bytes, filler, count - 1) { return ended_runs(bytes, filler, count - 1) }
  ended_runs(bytes, filler, count - 1) + run_before(bytes, filler, count - 1)
}

// The filler just before `end`, if there is any.
pub spec fn run_before(bytes: [u8], filler: u8, end: Size) -> [Span] {
  span.between(run_start(bytes, filler, end), end)
}

// The position after the last data before `end`, or else 0.
pub spec fn run_start(bytes: [u8], filler: u8, end: Size) -> Size {
  claim result <= end and is_blank(bytes, filler, result, end)
  claim result == 0 or is_data(bytes, filler, result - 1)

  if end == 0 or is_data(bytes, filler, end - 1) { end } else { run_start(bytes, filler, end - 1) }
}

pub spec fn is_data(bytes: [u8], filler: u8, at: Int) -> Bool {
  0 <= at < bytes.size and bytes[at] != filler
}

pub spec fn is_blank(bytes: [u8], filler: u8, start: Int, end: Int) -> Bool {
  every at in start..end { not is_data(bytes, filler, at) }
}
