// Lemmas for pack_promises.stet.
part of pack_promises

// Whether one begins with the other.
spec fn agree(first: [u8], second: [u8]) -> Bool {
  every at in 0..min(first.size, second.size) { first[at] == second[at] }
}

// A file that's accepted, and that agrees with a pack as far as both go, is that pack.
proof fn readings_agree(saved: Saved, found: Found, contents: [u8]) {
  require saved.is_within_original(), found.is_read_from(contents), agree(contents, saved.pack())
  claim contents.size == saved.pack().size
  claim found.header == saved.header and found.writes == saved.writes
  claim every index in 0..saved.writes.size { has_data(saved, found, contents, index) }

  spec count = min(saved.writes.size, found.writes.size)
  body_grows(saved, 0, saved.writes.size)
  headers_agree(contents, saved.pack(), found.header, saved.header)
  writes_agree(saved, found, contents, count)

  // A write's line can't be taken for the last line, or the other way round.
  spec at = saved.body(count).size
  if count < saved.writes.size {
    write_is_saved(saved, count)
    begins_with_digit(saved.pack(), saved.writes[count], at)
  }

  if count < found.writes.size {
    begins_with_digit(contents, found.writes[count], at)
  } else {
    prove is_sealed_at(contents, at)
  }
}

proof fn writes_agree(saved: Saved, found: Found, contents: [u8], count: Int) {
  require saved.is_within_original(), agree(contents, saved.pack())
  require has_writes(contents, header_line_of(saved.header).size, found.writes, found.places)
  require 0 <= count <= min(saved.writes.size, found.writes.size)
  claim position_after(header_line_of(saved.header).size, found.places, count)
    == saved.body(count).size
  claim every index in 0..count {
    found.writes[index] == saved.writes[index] and has_data(saved, found, contents, index)
  }

  if count > 0 {
    spec last = count - 1
    writes_agree(saved, found, contents, last)
    write_is_saved(saved, last)
    write_lines_agree(
      contents,
      saved.pack(),
      saved.body(last).size,
      found.writes[last],
      saved.writes[last],
    )
  }
}

proof fn write_is_saved(saved: Saved, index: Int) {
  require saved.is_within_original(), 0 <= index < saved.writes.size

  spec (write, at) = (saved.writes[index], saved.body(index).size)
  spec (line, data) = (write_line_of(write), saved.original[write.start..write.end])
  claim appears_at(saved.pack(), line, at) and appears_at(saved.pack(), data, at + line.size)
  claim saved.body(index + 1).size == at + line.size + data.size + 1

  body_grows(saved, index + 1, saved.writes.size)
}

proof fn body_grows(saved: Saved, fewer: Int, more: Int) {
  require 0 <= fewer <= more <= saved.writes.size
  claim saved.body(fewer).is_prefix_of(saved.body(more))

  if fewer < more { body_grows(saved, fewer, more - 1) }
}

proof fn headers_agree(first: [u8], second: [u8], one: Header, other: Header) {
  require agree(first, second)
  require appears_at(first, header_line_of(one), 0), appears_at(second, header_line_of(other), 0)
  claim one == other

  spec size_at = 16
  numbers_agree(first, second, size_at, one.file_size, other.file_size, ' ')
  spec filler_at = size_at + signed_decimal(one.file_size).size + 1
  numbers_agree(first, second, filler_at, one.filler, other.filler, ' ')
  spec block_at = filler_at + signed_decimal(one.filler).size + 1
  numbers_agree(first, second, block_at, one.device.block_size, other.device.block_size, ' ')
  spec write_at = block_at + signed_decimal(one.device.block_size).size + 1
  numbers_agree(first, second, write_at, one.device.write_cost, other.device.write_cost, ' ')

  // The last field ends with the line.
  spec byte_at = write_at + signed_decimal(one.device.write_cost).size + 1
  numbers_agree(first, second, byte_at, one.device.byte_cost, other.device.byte_cost, '\n')
}

proof fn write_lines_agree(first: [u8], second: [u8], at: Int, one: Span, other: Span) {
  require agree(first, second)
  require appears_at(first, write_line_of(one), at), appears_at(second, write_line_of(other), at)
  claim one == other
}

spec fn has_number(contents: [u8], at: Int, number: Int, end: u8) -> Bool {
  appears_at(contents, signed_decimal(number), at)
    and contents.get(at + signed_decimal(number).size) == end
}

proof fn numbers_agree(first: [u8], second: [u8], at: Int, one: Int, other: Int, end: u8) {
  require agree(first, second), one >= 0, other >= 0, end == ' ' or end == '\n'
  require has_number(first, at, one, end), has_number(second, at, other, end)
  claim one == other
}

proof fn begins_with_digit(contents: [u8], write: Span, at: Int) {
  require appears_at(contents, write_line_of(write), at)
  claim at < contents.size and '0' <= contents[at] <= '9'
}

proof fn seal_shows_change(body: [u8], at: Int, byte: u8) {
  spec whole = body + last_line_of(crc.crc32_of(0, body))

  require 0 <= at < whole.size, byte != whole[at]

  spec changed = whole.with_item_at(at, byte)
  claim every end: Int { not is_sealed_at(changed, end) }

  if at < body.size {
    prove changed[..body.size] == body.with_item_at(at, byte)

    // This is why a changed byte is always caught, and not just very likely to be.
    crc.crc32_shows_change(0, body, at, byte)
    last_lines_differ(crc.crc32_of(0, body), crc.crc32_of(0, changed[..body.size]))
  }
}

proof fn last_lines_differ(one: u32, other: u32) {
  require one != other
  claim last_line_of(one) != last_line_of(other)

  prove big_endian_bytes(one, 4) != big_endian_bytes(other, 4)
  prove last_line_of(one)[4..12] == codec.hex_of(big_endian_bytes(one, 4))
  prove last_line_of(other)[4..12] == codec.hex_of(big_endian_bytes(other, 4))
}
