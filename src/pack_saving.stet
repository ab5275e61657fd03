// Saves a plan and its data as a pack.
import crc
import error
import file_changes { Writer }
import file_details
import io
import system
import ./drafts { Draft }
import ./pack_format { Header }
import ./pack_promises { body_of, pack_of }
import ./reading
import ./source { Source }
import ./span { Span }
import ./survey { Survey }

// A pack that's ready for a plan of `source`. It's opened apart from being saved, so that a wrong
// place can be refused without waiting for the scan. `path` is where any links led.
pub type NewPack { path: Path, source: Source, draft: Draft }

// Waits for any other run that's making the file at `named`. Call this before reading `original`.
pub fn NewPack.open(named: Path, original: io.File) -> NewPack {
  // The only file that's made is the pack's draft, once its place has been accepted.
  claim never uses files except [files.read, Draft.open, drafts.discard]
  claim before Draft.open(path, from, _) {
    from.name == original.name
      and (any file_details.resolve_link(link) returned led_to { link == named and led_to == path })
      and any check_place(checked, file) returned _ {
        checked == named and file.name == original.name
      }
  }

  claim if succeeds {
    result.source.file.name == original.name
      and any Draft.open returned draft { draft.file.name == result.draft.file.name }
  }

  check_place(named, original)
  path = file_details.resolve_link(named)
  draft = Draft.open(path, original, :pack)

  // A change that the original had while this run waited for its turn does no harm.
  NewPack { path, source: Source.watch(original, :original), draft }
}

// Writes the pack, and gives it its name. The survey is that of the original, for this filler.
// Fails, and leaves nothing, if the original has changed.
pub fn NewPack.save(take self, survey: Survey, filler: u8) {
  // The only file that's written is the draft.
  claim never uses files except [
    files.read,
    file_changes.write_from,
    write,
    Draft.publish,
    drafts.discard,
    io.sync_parent,
  ]
  claim before file_changes.write_from(file, at, _) { at == 0 and file.name == @draft.file.name }

  // It gets this original's pack, for this plan.
  claim before write(_, from, _, byte) { from.name == @source.file.name and byte == filler }
  claim if succeeds {
    Draft.publish returned _
      and any write(_, _, written, _) returned _ { identical(written, survey) }
  }

  NewPack { path, source, draft } = take self
  file_changes.write_from(draft.file, 0, out => write(edit out, source.file, survey, filler))
  source.check_unchanged()
  draft.publish()
  io.sync_parent(path)
}

// Fails unless a pack of `original` may take the place of whatever is at `path`.
fn check_place(path: Path, original: io.File) {
  if io.stat(path) is some(found) {
    if found.kind is :folder { fail io.error(path, :is_folder) }
    if found.kind is not :file { fail io.error(path, :not_file) }
    if found.is_same_file(original.stat()) { fail error.other("the pack is the original itself") }
  }

  // A device's name that's mistyped mustn't become a file in memory.
  name = path.display()
  if name.starts_with("/dev/") and not name.starts_with("/dev/shm/") {
    fail io.error(path, :invalid)
  }
}

// Adds the whole pack to `writer`. The survey is that of `original`, for this filler.
fn write(edit writer: Writer, original: io.File, survey: Survey, filler: u8) {
  claim never uses files except [Output.add_pack]
  claim Output.add_pack.calls.size <= 1
  claim if succeeds {
    any Output.add_pack(_, from, planned, byte) returned _ {
      from.name == original.name and identical(planned, survey) and byte == filler
    }
  }

  var out = Output { writer: writer.take() }
  out.add_pack(original, survey, filler)
  writer = take out.writer
}

type Output { writer: Writer, checksum: u32 = 0, added: ProofOnly<List<u8>> = proof_only([]) }
  claim @checksum == crc.crc32_of(0, @added)

fn Output.add_pack(edit self, original: io.File, survey: Survey, filler: u8) {
  proved require @added.is_empty()
  claim never uses files except [files.read, Output.add]
  claim every contents: List<u8> {
    if succeeds and io.holds(original.name, contents) {
      @added == pack_of(
        Header.of(survey.file_size, filler, survey.device),
        survey.planned_writes(survey.batch_count()),
        contents,
      )
    }
  }

  var input = original.reader()
  header = Header.of(survey.file_size, filler, survey.device)
  @add(header.line())
  for batch in 0..survey.batch_count() {
    invariant input.name == original.name and input.end == system.no_limit
    invariant every contents: List<u8> {
      if io.holds(original.name, contents) {
        @added == body_of(header, survey.planned_writes(batch), contents)
      }
    }

    writes = survey.plan(batch).writes
    for index, span in writes {
      invariant input.name == original.name and input.end == system.no_limit
      invariant every contents: List<u8> {
        if io.holds(original.name, contents) {
          @added == body_of(header, survey.planned_writes(batch) + writes[..index], contents)
        }
      }

      @add(pack_format.write_line(span))
      @add_bytes_of(edit input, span)
      @add("\n")
    }
  }

  @add(pack_format.last_line(@checksum))
}

fn Output.add_bytes_of(edit self, edit input: io.Reader, span: Span) {
  proved require input.end == system.no_limit
  claim input.name == old input.name and input.end == old input.end
  claim every contents: List<u8> {
    if succeeds and io.holds(input.name, contents) {
      span.end <= contents.size and @added == old @added + contents[span.start..span.end]
    }
  }

  if not input.seek(span.start) { fail reading.changed(input) }
  while input.position() < span.end {
    invariant input.name == old input.name and input.end == old input.end
    invariant span.start <= input.position() <= span.end
    invariant if input.position() == span.start { @added == old @added }
    invariant every contents: List<u8> {
      if input.position() > span.start and io.holds(input.name, contents) {
        input.position() <= contents.size
          and @added == old @added + contents[span.start..input.position()]
      }
    }

    size = min(reading.buffer_more(edit input, 1), span.end - input.position())
    if size == 0 { fail reading.changed(input) }
    @add(input.buffered()[..size])
    input.skip(size)
  }
}

fn Output.add(edit self, bytes: [u8]) {
  claim if succeeds { @added == old @added + bytes and Writer.add.calls.size == 1 }
  claim before Writer.add(_, data) { data == bytes }

  @writer.add(bytes)
  proof crc.crc32_of_concatenation(0, @added, bytes)
  @checksum = crc.crc32(@checksum, bytes)
  @added = proof_only(@added + bytes)
}
