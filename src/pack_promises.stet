// What a pack is, in terms of its bytes, and what follows from that. The proofs are in
// proofs/pack_promises.
import codec
import crc
import ./pack_format { Header }
import ./span { Span, are_within }

part proofs/pack_promises

// A pack can only be read as the plan that was saved, with the original's bytes in each write.
pub proof fn a_pack_reads_back(saved: Saved, found: Found) {
  require saved.is_within_original(), found.is_read_from(saved.pack())
  claim found.header == saved.header and found.writes == saved.writes
  claim every index in 0..saved.writes.size { has_data(saved, found, saved.pack(), index) }

  readings_agree(saved, found, saved.pack())
}

pub proof fn a_cut_pack_is_refused(saved: Saved, size: Int, found: Found) {
  require saved.is_within_original(), 0 <= size < saved.pack().size
  claim not found.is_read_from(saved.pack()[..size])

  if found.is_read_from(saved.pack()[..size]) { readings_agree(saved, found, saved.pack()[..size]) }
}

pub proof fn a_longer_pack_is_refused(saved: Saved, more: [u8], found: Found) {
  require saved.is_within_original(), more.size > 0
  claim not found.is_read_from(saved.pack() + more)

  if found.is_read_from(saved.pack() + more) { readings_agree(saved, found, saved.pack() + more) }
}

pub proof fn a_changed_pack_is_refused(saved: Saved, at: Int, byte: u8, found: Found) {
  require 0 <= at < saved.pack().size, byte != saved.pack()[at]
  claim not found.is_read_from(saved.pack().with_item_at(at, byte))

  seal_shows_change(saved.body(saved.writes.size), at, byte)
}

// What goes into a pack, and what comes out of one. `places` are where it has the writes' bytes.
pub spec data Saved { header: Header, writes: List<Span>, original: List<u8> }
pub spec data Found { header: Header, writes: List<Span>, places: List<Span> }

pub spec fn Saved.is_within_original(self) -> Bool { are_within(@writes, 0, @original.size) }
pub spec fn Saved.pack(self) -> [u8] { pack_of(@header, @writes, @original) }

spec fn Saved.body(self, count: Int) -> [u8] {
  body_of(@header, @writes[..count.clamp(0, @writes.size)], @original)
}

pub spec fn Found.is_read_from(self, contents: [u8]) -> Bool {
  is_pack(contents, @header, @writes, @places)
}

// Whether the place that was found for a write has that write's bytes of the original.
pub spec fn has_data(saved: Saved, found: Found, contents: [u8], index: Int) -> Bool {
  write = saved.writes.get(index) else return false
  place = found.places.get(index) else return false
  write.end <= saved.original.size
    and appears_at(contents, saved.original[write.start..write.end], place.start)
}

// The pack that has these writes of `original`.
pub spec fn pack_of(header: Header, writes: [Span], original: [u8]) -> [u8] {
  body = body_of(header, writes, original)
  body + last_line_of(crc.crc32_of(0, body))
}

pub spec fn body_of(header: Header, writes: [Span], original: [u8]) -> [u8] {
  write = writes.last() else return header_line_of(header)
  data = original[min(write.start, original.size)..min(write.end, original.size)]
  body_of(header, writes[..writes.size - 1], original) + write_line_of(write) + data + "\n"
}

pub spec fn header_line_of(header: Header) -> [u8] {
  "blankmap-pack 1 "
    + signed_decimal(header.file_size)
    + " "
    + signed_decimal(header.filler)
    + " "
    + signed_decimal(header.device.block_size)
    + " "
    + signed_decimal(header.device.write_cost)
    + " "
    + signed_decimal(header.device.byte_cost)
    + "\n"
}

pub spec fn write_line_of(write: Span) -> [u8] {
  signed_decimal(write.start) + " " + signed_decimal(write.end) + "\n"
}

pub spec fn last_line_of(checksum: u32) -> [u8] {
  "end " + codec.hex_of(big_endian_bytes(checksum, 4)) + "\n"
}

// Whether `contents` is exactly a pack with this header and these writes, whose bytes are at
// `places`.
spec fn is_pack(contents: [u8], header: Header, writes: [Span], places: [Span]) -> Bool {
  start = header_line_of(header).size
  appears_at(contents, header_line_of(header), 0)
    and has_writes(contents, start, writes, places)
    and is_sealed_at(contents, position_after(start, places, places.size))
}

// Whether these writes follow one another in `contents`, from `start` on.
pub spec fn has_writes(contents: [u8], start: Int, writes: [Span], places: [Span]) -> Bool {
  places.size == writes.size and every index in 0..writes.size {
    has_write(contents, position_after(start, places, index), writes[index], places[index])
  }
}

pub spec fn has_write(contents: [u8], at: Int, write: Span, place: Span) -> Bool {
  appears_at(contents, write_line_of(write), at)
    and place.start == at + write_line_of(write).size
    and place.end - place.start == write.end - write.start
    and contents.get(place.end) == '\n'
}

// Where the line after `count` writes begins, if the first begins at `start`.
pub spec fn position_after(start: Int, places: [Span], count: Int) -> Int {
  if 0 < count <= places.size { places[count - 1].end + 1 } else { start }
}

// Whether all that `contents` has from `at` on is the last line for what comes before.
pub spec fn is_sealed_at(contents: [u8], at: Int) -> Bool {
  0 <= at <= contents.size and contents[at..] == last_line_of(crc.crc32_of(0, contents[..at]))
}
