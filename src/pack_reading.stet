// Checks a whole pack, and keeps its plan. The data stays in the file.
import crc
import io
import system
import ./compact_spans { CompactSpans }
import ./pack_format { Header }
import ./pack_promises { Found, Saved, has_writes, header_line_of, is_sealed_at, position_after }
import ./plan { Device, Stage }
import ./planned { Planned }
import ./reading
import ./span { Positive, Span, are_in_order, are_within, covers }

part proofs/pack_reading

pub table Damage  | problem: LogLine {
  bad_header      | "its first line isn't a valid header"
  bad_write       | "a write isn't in the right form"
  misplaced_write | "a write is out of order, off a block boundary or past the original's end"
  cut_short       | "it ends too soon"
  bad_last_line   | "its last line doesn't have the right CRC"
  added_to        | "it goes on after its last line"
}

pub Damage is Shown {
  fn text(self) -> LogLine { "the pack is damaged: {@problem}" }
}

// `start` is where the write before these ends, or 0. `places` are where the pack has their bytes.
type Batch { start: Size, writes: CompactSpans, places: CompactSpans }
  claim @writes.spans.size == @places.spans.size

pub type Pack { pub readonly header: Header, batches: List<Batch> }
  claim @header.allows(writes_in(@batches))
  claim @batches.size > 0 and follow_one_another(@batches)

spec fn follow_one_another(batches: [Batch]) -> Bool {
  every index, batch in batches { batch.start == end_of(writes_in(batches[..index])) }
}

spec fn writes_in(batches: [Batch]) -> [Span] { batches.flat_map(batch => batch.writes.spans) }

spec fn places_in(batches: [Batch]) -> [Span] { batches.flat_map(batch => batch.places.spans) }

spec fn end_of(writes: [Span]) -> Size { writes.last()?.end else 0 }

spec fn Pack.found(self) -> Found {
  Found { header: @header, writes: writes_in(@batches), places: places_in(@batches) }
}

// Each byte that's written from a pack is the one that the original had there.
pub proof fn a_pack_gives_the_original(pack: Pack, saved: Saved) {
  require saved.is_within_original(), pack.found().is_read_from(saved.pack())
  claim pack.header == saved.header and pack.planned_writes(pack.batch_count()) == saved.writes
  claim every at: Size {
    if covers(saved.writes, at) {
      saved.pack().get(pack.offset_of(at)) == saved.original.get(at)
    }
  }

  pack_promises.a_pack_reads_back(saved, pack.found())
}

// Fails with the Damage unless all of `file` is a pack. Each batch but the last has `batch_size`
// writes.
pub fn Pack.read(file: io.File, batch_size: Positive = 1024) -> Pack {
  claim never uses files except [files.read]
  claim every contents: List<u8> {
    if succeeds and io.holds(file.name, contents) { result.found().is_read_from(contents) }
  }

  var input = Input { reader: file.reader() }
  header = input.read_header()
  batches = input.read_batches(header, batch_size)
  input.pass_last_line()
  Pack { header, batches }
}

// `checksum` is the CRC-32 of all that has been passed.
type Input { reader: io.Reader, checksum: u32 = 0 }

spec fn Input.is_in(self, contents: [u8]) -> Bool {
  @reader.end == system.no_limit
    and @reader.position() <= contents.size
    and @checksum == crc.crc32_of(0, contents[..@reader.position()])
}

// Whether a call that began at `before` has read from a file that holds `contents`.
spec fn was_reading(before: Input, contents: [u8]) -> Bool {
  before.is_in(contents) and io.holds(before.reader.name, contents)
}

spec fn Input.has_moved(self, before: Input, count: Int) -> Bool {
  @reader.name == before.reader.name
    and @reader.end == before.reader.end
    and @reader.position() == before.reader.position() + count
}

spec fn Input.has_passed(self, before: Input, places: [Span]) -> Bool {
  first = before.reader.position()
  @has_moved(before, position_after(first, places, places.size) - first)
}

fn Input.read_header(edit self) -> Header {
  claim if succeeds { @has_moved(old self, header_line_of(result).size) }
  claim every contents: List<u8> {
    if succeeds and was_reading(old self, contents) {
      @is_in(contents)
        and appears_at(contents, header_line_of(result), (old self).reader.position())
    }
  }

  @buffer_line()
  header = pack_format.parse_header(@line()) else fail Damage.bad_header
  @pass_line(header.line(), :bad_header)
  header
}

// Passes all the writes. Even with none there's a batch, so that a stage has the file's one gap.
fn Input.read_batches(edit self, header: Header, batch_size: Positive) -> List<Batch> {
  claim if succeeds {
    header.allows(writes_in(result)) and result.size > 0 and follow_one_another(result)
  }

  claim if succeeds { @has_passed(old self, places_in(result)) }
  claim every contents: List<u8> {
    if succeeds and was_reading(old self, contents) {
      @is_in(contents)
        and has_writes(contents, (old self).reader.position(), writes_in(result), places_in(result))
    }
  }

  spec first = @reader.position()
  var batches = List<Batch>(), end: Size = 0
  loop {
    invariant header.allows(writes_in(batches)) and follow_one_another(batches)
    invariant end == end_of(writes_in(batches)) and @has_passed(old self, places_in(batches))
    invariant every contents: List<u8> {
      if was_reading(old self, contents) {
        @is_in(contents) and has_writes(contents, first, writes_in(batches), places_in(batches))
      }
    }

    spec (earlier, earlier_places) = (writes_in(batches), places_in(batches))
    (writes, places) = @read_writes(header, end, batch_size)
    prove every contents: List<u8> {
      if was_reading(old self, contents) {
        @is_in(contents) and has_writes(contents, first, earlier + writes, earlier_places + places)
      }
    } by {
      if was_reading(old self, contents) {
        writes_join(contents, first, earlier, earlier_places, writes, places)
      }
    }

    batches.push(Batch {
      start: end,
      writes: CompactSpans.of(writes),
      places: CompactSpans.of(places),
    })

    prove writes_in(batches) == earlier + writes and places_in(batches) == earlier_places + places
    end = writes.last()?.end else end
    if writes.size < batch_size { return batches }
  }
}

// Passes `count` writes, or as many as come before the last line. The one before ended at `start`.
// Returns them, and the places of their bytes.
fn Input.read_writes(
  edit self,
  header: Header,
  start: Size,
  count: Positive,
) -> (List<Span>, List<Span>) {
  claim if succeeds {
    header.allows(result.0)
      and are_within(result.0, start, header.file_size)
      and result.1.size == result.0.size
  }

  spec first = (old self).reader.position()
  claim if succeeds { @has_passed(old self, result.1) }

  claim every contents: List<u8> {
    if succeeds and was_reading(old self, contents) {
      @is_in(contents) and has_writes(contents, first, result.0, result.1)
    }
  }

  var writes = List<Span>(), places = List<Span>(), end = start
  while writes.size < count {
    invariant header.allows(writes) and are_within(writes, start, end) and start <= end
    invariant @has_passed(old self, places)

    @buffer_line()
    if @reader.buffered().starts_with("end") { break }
    write = pack_format.parse_write(@line()) else fail Damage.bad_write
    is_aligned = write.start % header.device.block_size == 0
    if write.start < end or not is_aligned or write.end > header.file_size {
      fail Damage.misplaced_write
    }

    @pass_line(pack_format.write_line(write), :bad_write)
    @pass(write.size())
    places.push(Span { start: @reader.position() - write.size(), end: @reader.position() })
    @pass_line("\n", :bad_write)
    writes.push(write)
    end = write.end
  }

  (writes, places)
}

fn Input.pass_last_line(edit self) {
  claim every contents: List<u8> {
    if succeeds and was_reading(old self, contents) {
      is_sealed_at(contents, (old self).reader.position())
    }
  }

  @pass_line(pack_format.last_line(@checksum), :bad_last_line)
  if reading.buffer_more(edit @reader, 1) > 0 { fail Damage.added_to }
}

// Buffers all of the next line, unless it's too long to be valid.
fn Input.buffer_line(edit self) {
  if reading.buffer_more(edit @reader, pack_format.max_line_size) == 0 { fail Damage.cut_short }
}

fn Input.line(self) -> [u8] { @reader.buffered().cut('\n').0 }

// Fails with `damage` unless exactly this line is next.
fn Input.pass_line(edit self, line: [u8], damage: Damage) {
  claim if succeeds { @has_moved(old self, line.size) }
  claim every contents: List<u8> {
    if succeeds and was_reading(old self, contents) {
      @is_in(contents) and appears_at(contents, line, (old self).reader.position())
    }
  }

  if reading.buffer_more(edit @reader, line.size) < line.size { fail Damage.cut_short }
  if not @reader.buffered().starts_with(line) { fail damage }
  @pass(line.size)
}

fn Input.pass(edit self, count: Size) {
  claim if succeeds { @has_moved(old self, count) }
  claim every contents: List<u8> {
    if succeeds and was_reading(old self, contents) { @is_in(contents) }
  }

  var left = count
  while left > 0 {
    invariant @has_moved(old self, count - left)
    invariant every contents: List<u8> {
      if was_reading(old self, contents) { @is_in(contents) }
    }

    size = min(reading.buffer_more(edit @reader, 1), left)
    if size == 0 { fail Damage.cut_short }
    spec (at, piece) = (@reader.position(), @reader.buffered()[..size])
    prove every contents: List<u8> {
      if was_reading(old self, contents) {
        at + size <= contents.size
          and crc.crc32_of(@checksum, piece) == crc.crc32_of(0, contents[..at + size])
      }
    } by {
      if was_reading(old self, contents) {
        prove contents[..at] + piece == contents[..at + size]
        crc.crc32_of_concatenation(0, contents[..at], piece)
      }
    }

    @checksum = crc.crc32(@checksum, @reader.buffered()[..size])
    @reader.skip(size)
    left -= size
  }
}

pub Pack is Planned {
  fn device(self) -> Device { @header.device }
  fn file_size(self) -> Size { @header.file_size }
  fn batch_count(self) -> Size { @batches.size }

  spec fn planned_writes(self, count: Int) -> [Span] {
    writes_in(@batches[..count.clamp(0, @batches.size)])
  }

  spec fn planned_end(self, count: Int) -> Size {
    if count <= 0 { return 0 }
    if count >= @batches.size { @header.file_size } else { @batches[count].start }
  }

  fn plan(self, first: Size, count: Positive) -> Stage {
    next = min(first + count, @batches.size)
    end = @batches.get(next)?.start else @header.file_size
    proof stage_is_in_place(self, first, next)
    Stage.of(@batches[first].start, end, expand_writes(@batches[first..next]))
  }

  spec fn offset_of(self, at: Int) -> Int {
    (writes, places) = (writes_in(@batches), places_in(@batches))
    index = writes.find_where(write => at < write.end) else return 0
    (places.get(index)?.start else 0) + at - writes[index].start
  }

  fn shifts(self, batch: Size, writes: [Span]) -> List<Int> {
    proof batch_is_located(self, batch)
    var places = List<Span>()
    @batches[batch].places.append_to(edit places)
    List.filled_by(writes.size, index => places[index].start - writes[index].start)
  }
}

fn expand_writes(batches: [Batch]) -> List<Span> {
  claim result == writes_in(batches)

  var writes = List<Span>()
  for batch in batches { batch.writes.append_to(edit writes) }
  writes
}
