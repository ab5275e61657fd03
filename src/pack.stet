// Checks a whole pack, and keeps its plan. The data stays in the file.
import crc
import io
import system
import ./pack_format { Header }
import ./pack_promises { has_writes, header_line_of, is_pack, position_after }
import ./packed { PackedSpans }
import ./plan { Device, Stage }
import ./planned { Planned }
import ./reading
import ./span { Positive, Span, are_aligned, are_in_order, are_within }

part proofs/pack

pub table Damage  | problem: LogLine {
  bad_header      | "its first line isn't a valid header"
  bad_write       | "a write isn't in the right form"
  misplaced_write | "a write is out of order, off a block boundary or past the original's end"
  cut_short       | "it ends too soon"
  bad_last_line   | "its last line doesn't have the right CRC"
  added_to        | "it goes on after its last line"
}

pub Damage is Shown {
  fn text(self) -> LogLine { "the pack is damaged: {@problem}" }
}

// `start` is where the write before these ends, or 0. `places` are where the pack has their bytes.
type Batch { start: Size, writes: PackedSpans, places: PackedSpans }
  claim @writes.spans.size == @places.spans.size

pub type Pack { pub readonly header: Header, batches: List<Batch> }
  claim @header.allows(writes_in(@batches))
  claim every index, batch in @batches { batch.start == end_of(writes_in(@batches[..index])) }

spec fn writes_in(batches: [Batch]) -> [Span] { batches.flat_map(batch => batch.writes.spans) }

spec fn places_in(batches: [Batch]) -> [Span] { batches.flat_map(batch => batch.places.spans) }

spec fn end_of(writes: [Span]) -> Size { writes.last()?.end else 0 }

// Fails with the Damage unless all of `file` is a pack. Each batch but the last has `batch_size`
// writes.
pub fn Pack.read(file: io.File, batch_size: Positive = 1024) -> Pack {
  claim never uses files except [files.read]
  claim every contents: List<u8> {
    if succeeds and io.holds(file.name, contents) {
      is_pack(contents, result.header, writes_in(result.batches), places_in(result.batches))
    }
  }

  var input = Input { reader: file.reader() }
  input.buffer_line()
  header = pack_format.parse_header(input.line()) else fail Damage.bad_header
  input.pass_line(header.line(), :bad_header)

  var batches = List<Batch>(), end: Size = 0
  loop {
    invariant header.allows(writes_in(batches)) and end == end_of(writes_in(batches))
    invariant every index, batch in batches { batch.start == end_of(writes_in(batches[..index])) }
    invariant input.reader.name == file.name and input.reader.end == system.no_limit
    invariant input.reader.position()
      == position_after(header_line_of(header).size, places_in(batches), places_in(batches).size)
    invariant every contents: List<u8> {
      if io.holds(file.name, contents) {
        input.is_in(contents)
          and appears_at(contents, header_line_of(header), 0)
          and has_writes(
            contents,
            header_line_of(header).size,
            writes_in(batches),
            places_in(batches),
          )
      }
    }

    (writes, places) = input.read_writes(header, end, batch_size)
    batches.push(Batch {
      start: end,
      writes: PackedSpans.of(writes),
      places: PackedSpans.of(places),
    })

    end = writes.last()?.end else end
    if writes.size < batch_size { break }
  }

  input.pass_line(pack_format.last_line(input.checksum), :bad_last_line)
  if reading.buffer_more(edit input.reader, 1) > 0 { fail Damage.added_to }
  Pack { header, batches }
}

// `checksum` is the CRC-32 of all that has been passed.
type Input { reader: io.Reader, checksum: u32 = 0 }

spec fn Input.is_in(self, contents: [u8]) -> Bool {
  @reader.end == system.no_limit
    and @reader.position() <= contents.size
    and @checksum == crc.crc32_of(0, contents[..@reader.position()])
}

// Whether a call that began at `before` has read from a file that holds `contents`.
spec fn was_reading(before: Input, contents: [u8]) -> Bool {
  before.is_in(contents) and io.holds(before.reader.name, contents)
}

spec fn Input.has_moved(self, before: Input, count: Int) -> Bool {
  @reader.name == before.reader.name
    and @reader.end == before.reader.end
    and @reader.position() == before.reader.position() + count
}

// Passes `count` writes, or as many as come before the last line. The one before ended at `start`.
// Returns them, and the places of their bytes.
fn Input.read_writes(
  edit self,
  header: Header,
  start: Size,
  count: Positive,
) -> (List<Span>, List<Span>) {
  claim if succeeds {
    header.allows(result.0)
      and are_within(result.0, start, header.file_size)
      and result.1.size == result.0.size
  }

  spec first = (old self).reader.position()
  claim if succeeds {
    @has_moved(old self, position_after(first, result.1, result.1.size) - first)
  }

  claim every contents: List<u8> {
    if succeeds and was_reading(old self, contents) {
      @is_in(contents) and has_writes(contents, first, result.0, result.1)
    }
  }

  var writes = List<Span>(), places = List<Span>(), end = start
  while writes.size < count {
    invariant header.allows(writes) and are_within(writes, start, end) and start <= end
    invariant places.size == writes.size
    invariant @has_moved(old self, position_after(first, places, places.size) - first)
    invariant every contents: List<u8> {
      if was_reading(old self, contents) {
        @is_in(contents) and has_writes(contents, first, writes, places)
      }
    }

    @buffer_line()
    if @reader.buffered().starts_with("end") { break }
    write = pack_format.parse_write(@line()) else fail Damage.bad_write
    is_aligned = write.start % header.device.block_size == 0
    if write.start < end or not is_aligned or write.end > header.file_size {
      fail Damage.misplaced_write
    }

    @pass_line(pack_format.write_line(write), :bad_write)
    @pass(write.size())
    places.push(Span { start: @reader.position() - write.size(), end: @reader.position() })
    @pass_line("\n", :bad_write)
    writes.push(write)
    end = write.end
  }

  (writes, places)
}

// Buffers all of the next line, unless it's too long to be valid.
fn Input.buffer_line(edit self) {
  if reading.buffer_more(edit @reader, pack_format.max_line_size) == 0 { fail Damage.cut_short }
}

fn Input.line(self) -> [u8] { @reader.buffered().cut('\n').0 }

// Fails with `damage` unless exactly this line is next.
fn Input.pass_line(edit self, line: [u8], damage: Damage) {
  claim if succeeds { @has_moved(old self, line.size) }
  claim every contents: List<u8> {
    if succeeds and was_reading(old self, contents) {
      @is_in(contents) and appears_at(contents, line, (old self).reader.position())
    }
  }

  if reading.buffer_more(edit @reader, line.size) < line.size { fail Damage.cut_short }
  if not @reader.buffered().starts_with(line) { fail damage }
  @pass(line.size)
}

fn Input.pass(edit self, count: Size) {
  claim if succeeds { @has_moved(old self, count) }
  claim every contents: List<u8> {
    if succeeds and was_reading(old self, contents) { @is_in(contents) }
  }

  var left = count
  while left > 0 {
    invariant @has_moved(old self, count - left)
    invariant every contents: List<u8> {
      if was_reading(old self, contents) { @is_in(contents) }
    }

    size = min(reading.buffer_more(edit @reader, 1), left)
    if size == 0 { fail Damage.cut_short }
    spec (at, piece) = (@reader.position(), @reader.buffered()[..size])
    prove every contents: List<u8> {
      if was_reading(old self, contents) {
        at + size <= contents.size
          and crc.crc32_of(@checksum, piece) == crc.crc32_of(0, contents[..at + size])
      }
    } by {
      if was_reading(old self, contents) {
        prove contents[..at] + piece == contents[..at + size]
        crc.crc32_of_concatenation(0, contents[..at], piece)
      }
    }

    @checksum = crc.crc32(@checksum, @reader.buffered()[..size])
    @reader.skip(size)
    left -= size
  }
}

pub Pack is Planned {
  fn device(self) -> Device { @header.device }
  fn file_size(self) -> Size { @header.file_size }
  fn batch_count(self) -> Size { @batches.size }

  spec fn planned_writes(self, count: Int) -> [Span] {
    writes_in(@batches[..count.clamp(0, @batches.size)])
  }

  spec fn planned_end(self, count: Int) -> Size {
    if count <= 0 { return 0 }
    if count >= @batches.size { @header.file_size } else { @batches[count].start }
  }

  fn plan(self, first: Size, count: Positive) -> Stage {
    var writes = List<Span>()
    for batch in @batches[first..].first_items(count) { batch.writes.unpack_into(edit writes) }
    end = @batches.get(first + count)?.start else @header.file_size
    Stage.of(@batches[first].start, end, writes)
  }

  spec fn offset_of(self, at: Int) -> Int {
    (writes, places) = (writes_in(@batches), places_in(@batches))
    index = writes.find_where(write => at < write.end) else return 0
    (places.get(index)?.start else 0) + at - writes[index].start
  }

  fn shifts(self, batch: Size, writes: [Span]) -> List<Int> {
    proof batch_is_located(self, batch)
    var places = List<Span>()
    @batches[batch].places.unpack_into(edit places)
    List.filled_by(writes.size, index => places[index].start - writes[index].start)
  }
}
