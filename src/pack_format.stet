// The lines of a pack: a header, then each write's line, bytes and newline, and then a last line.
import codec
import ./plan { Device }
import ./span { Span }

// What a pack says of its original, and of what the plan was made for.
pub data Header { file_size: Size, filler: u8, device: Device }

pub fn Header.line(self) -> Text {
  costs = "{@device.write_cost} {@device.byte_cost}"
  "blankmap-pack 1 {@file_size} {@filler} {@device.block_size} {costs}\n"
}

pub fn write_line(write: Span) -> Text { "{write.start} {write.end}\n" }

// `checksum` is the CRC-32 of all that comes before this line.
pub fn last_line(checksum: u32) -> Text { "end {codec.hex(checksum.be_bytes())}\n" }

expect last_line(0xab_cdef) == "end 00abcdef\n"
