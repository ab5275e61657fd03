// The lines of a pack: a header, then each write's line, bytes and newline, and then a last line.
import codec
import ./pack_promises { header_line_of, last_line_of, write_line_of }
import ./plan { Device }
import ./span { Positive, Span, are_aligned, are_in_order, are_within }

// The longest line is a header that has the largest of each value.
pub const max_line_size = 96

// What a pack says of its original, and of what the plan was made for. It doesn't say whether
// the device takes only whole blocks, since the writes have the added bytes already.
pub data Header { file_size: Size, filler: u8, device: Device } where not device.whole_blocks

pub fn Header.of(file_size: Size, filler: u8, device: Device) -> Header {
  claim result.file_size == file_size and result.filler == filler
  claim result.device.block_size == device.block_size
  claim result.device.write_cost == device.write_cost
    and result.device.byte_cost == device.byte_cost

  Header { file_size, filler, device: Device { ..device, whole_blocks: false } }
}

pub fn Header.line(self) -> Text {
  claim result.bytes == header_line_of(self)

  costs = "{@device.write_cost} {@device.byte_cost}"
  "blankmap-pack 1 {@file_size} {@filler} {@device.block_size} {costs}\n"
}

// Whether a pack with this header may have these writes.
pub spec fn Header.allows(self, writes: [Span]) -> Bool {
  are_in_order(writes)
    and are_aligned(writes, @device.block_size)
    and are_within(writes, 0, @file_size)
}

pub fn write_line(write: Span) -> Text {
  claim result.bytes == write_line_of(write)

  "{write.start} {write.end}\n"
}

// `checksum` is the CRC-32 of all that comes before this line.
pub fn last_line(checksum: u32) -> Text {
  claim result.bytes == last_line_of(checksum)

  "end {codec.hex(checksum.be_bytes())}\n"
}

expect last_line(0xab_cdef) == "end 00abcdef\n"

// The two parsers only find the values, and let leading zeros by. A line is valid if it's the one
// that's written for its values.
pub fn parse_header(line: [u8]) -> Header? {
  fields = try line.strip_prefix("blankmap-pack 1 ")
  [size, filler, block_size, write_cost, byte_cost] = fields.split(' ').list() else return none
  device = Device {
    block_size: try Positive.of(try block_size.parse_digits(10)),
    write_cost: try write_cost.parse_digits(10),
    byte_cost: try byte_cost.parse_digits(10),
  }

  Header { file_size: try parse_size(size), filler: try u8.of(try filler.parse_digits(10)), device }
}

pub fn parse_write(line: [u8]) -> Span? {
  (first, second) = line.cut(' ')
  (start, end) = (try parse_size(first), try parse_size(try second))
  if start < end { Span { start, end } } else { none }
}

fn parse_size(digits: [u8]) -> Size? { Size.of(try digits.parse_digits(10)) }
