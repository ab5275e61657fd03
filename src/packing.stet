// Saves a plan and its data as a pack.
import crc
import error
import file_changes { Writer }
import io
import system
import ./pack_format { Header }
import ./pack_promises { body_of, pack_of }
import ./reading
import ./span { Span }
import ./survey { Survey }

// Fails unless a pack of `source` may take the place of whatever is at `path`.
pub fn check_place(path: Path, source: io.File) {
  if io.stat(path) is some(found) {
    if found.kind is :folder { fail io.error(path, :is_folder) }
    if found.kind is not :file { fail io.error(path, :not_file) }
    if found.is_same_file(source.stat()) { fail error.other("the pack is the original itself") }
  }

  // A device's name that's mistyped mustn't become a file in memory.
  name = path.display()
  if name.starts_with("/dev/") and not name.starts_with("/dev/shm/") {
    fail io.error(path, :invalid)
  }
}

// Adds the whole pack to `writer`. The survey is that of `source`, for this filler.
pub fn write(edit writer: Writer, source: io.File, survey: Survey, filler: u8) {
  claim never uses files except [Output.add_pack]
  claim Output.add_pack.calls.size <= 1
  claim if succeeds {
    any Output.add_pack(_, from, planned, byte) returned _ {
      from.name == source.name and identical(planned, survey) and byte == filler
    }
  }

  var out = Output { writer: writer.take() }
  out.add_pack(source, survey, filler)
  writer = take out.writer
}

type Output { writer: Writer, checksum: u32 = 0, added: ProofOnly<List<u8>> = proof_only([]) }
  claim @checksum == crc.crc32_of(0, @added)

fn Output.add_pack(edit self, source: io.File, survey: Survey, filler: u8) {
  proved require @added.is_empty()
  claim never uses files except [files.read, Output.add]
  claim every original: List<u8> {
    if succeeds and io.holds(source.name, original) {
      @added == pack_of(
        Header.of(survey.file_size, filler, survey.device),
        survey.planned_writes(survey.batch_count()),
        original,
      )
    }
  }

  var input = source.reader()
  header = Header.of(survey.file_size, filler, survey.device)
  @add(header.line())
  for batch in 0..survey.batch_count() {
    invariant input.name == source.name and input.end == system.no_limit
    invariant every original: List<u8> {
      if io.holds(source.name, original) {
        @added == body_of(header, survey.planned_writes(batch), original)
      }
    }

    writes = survey.plan(batch).writes
    for index, span in writes {
      invariant input.name == source.name and input.end == system.no_limit
      invariant every original: List<u8> {
        if io.holds(source.name, original) {
          @added == body_of(header, survey.planned_writes(batch) + writes[..index], original)
        }
      }

      @add(pack_format.write_line(span))
      @add_bytes_of(edit input, span)
      @add("\n")
    }
  }

  @add(pack_format.last_line(@checksum))
}

fn Output.add_bytes_of(edit self, edit input: io.Reader, span: Span) {
  proved require input.end == system.no_limit
  claim input.name == old input.name and input.end == old input.end
  claim every original: List<u8> {
    if succeeds and io.holds(input.name, original) {
      span.end <= original.size and @added == old @added + original[span.start..span.end]
    }
  }

  if not input.seek(span.start) { fail reading.changed(input) }
  while input.position() < span.end {
    invariant input.name == old input.name and input.end == old input.end
    invariant span.start <= input.position() <= span.end
    invariant if input.position() == span.start { @added == old @added }
    invariant every original: List<u8> {
      if input.position() > span.start and io.holds(input.name, original) {
        input.position() <= original.size
          and @added == old @added + original[span.start..input.position()]
      }
    }

    size = min(reading.buffer_more(edit input, 1), span.end - input.position())
    if size == 0 { fail reading.changed(input) }
    @add(input.buffered()[..size])
    input.skip(size)
  }
}

fn Output.add(edit self, bytes: [u8]) {
  claim if succeeds { @added == old @added + bytes and Writer.add.calls.size == 1 }
  claim before Writer.add(_, data) { data == bytes }

  @writer.add(bytes)
  proof crc.crc32_of_concatenation(0, @added, bytes)
  @checksum = crc.crc32(@checksum, bytes)
  @added = proof_only(@added + bytes)
}
