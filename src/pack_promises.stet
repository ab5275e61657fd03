// What a pack is, in terms of its bytes.
import codec
import crc
import ./pack_format { Header }
import ./span { Span }

// The pack that has these writes of `original`.
pub spec fn pack_of(header: Header, writes: [Span], original: [u8]) -> [u8] {
  body = body_of(header, writes, original)
  body + last_line_of(crc.crc32_of(0, body))
}

pub spec fn body_of(header: Header, writes: [Span], original: [u8]) -> [u8] {
  write = writes.last() else return header_line_of(header)
  data = original[min(write.start, original.size)..min(write.end, original.size)]
  body_of(header, writes[..writes.size - 1], original) + write_line_of(write) + data + "\n"
}

pub spec fn header_line_of(header: Header) -> [u8] {
  "blankmap-pack 1 "
    + signed_decimal(header.file_size)
    + " "
    + signed_decimal(header.filler)
    + " "
    + signed_decimal(header.device.block_size)
    + " "
    + signed_decimal(header.device.write_cost)
    + " "
    + signed_decimal(header.device.byte_cost)
    + "\n"
}

pub spec fn write_line_of(write: Span) -> [u8] {
  signed_decimal(write.start) + " " + signed_decimal(write.end) + "\n"
}

pub spec fn last_line_of(checksum: u32) -> [u8] {
  "end " + codec.hex_of(big_endian_bytes(checksum, 4)) + "\n"
}

// Whether `contents` is exactly a pack with this header and these writes, whose bytes are at
// `places`.
pub spec fn is_pack(contents: [u8], header: Header, writes: [Span], places: [Span]) -> Bool {
  start = header_line_of(header).size
  appears_at(contents, header_line_of(header), 0)
    and has_writes(contents, start, writes, places)
    and is_sealed_at(contents, position_after(start, places, places.size))
}

// Whether these writes follow one another in `contents`, from `start` on.
pub spec fn has_writes(contents: [u8], start: Int, writes: [Span], places: [Span]) -> Bool {
  places.size == writes.size and every index in 0..writes.size {
    has_write(contents, position_after(start, places, index), writes[index], places[index])
  }
}

pub spec fn has_write(contents: [u8], at: Int, write: Span, place: Span) -> Bool {
  appears_at(contents, write_line_of(write), at)
    and place.start == at + write_line_of(write).size
    and place.end - place.start == write.end - write.start
    and contents.get(place.end) == '\n'
}

// Where the line after `count` writes begins, if the first begins at `start`.
pub spec fn position_after(start: Int, places: [Span], count: Int) -> Int {
  if 0 < count <= places.size { places[count - 1].end + 1 } else { start }
}

// Whether all that `contents` has from `at` on is the last line for what comes before.
pub spec fn is_sealed_at(contents: [u8], at: Int) -> Bool {
  0 <= at <= contents.size and contents[at..] == last_line_of(crc.crc32_of(0, contents[..at]))
}
