// Saves a plan and its data as a pack.
import crc
import error
import file_changes { Writer }
import io
import ./pack_format { Header }
import ./reading
import ./span { Span }
import ./survey { Survey }

// Fails unless a pack of `source` may take the place of whatever is at `path`.
pub fn check_place(path: Path, source: io.File) {
  found = io.stat(path) else return
  if found.kind is :folder { fail io.error(path, :is_folder) }
  if found.kind is not :file { fail io.error(path, :not_file) }
  if found.is_same_file(source.stat()) { fail error.other("the pack is the original itself") }
}

// Adds the whole pack to `out`. The survey is that of `source`, for this filler.
pub fn write(edit out: Writer, source: io.File, survey: Survey, filler: u8) {
  var input = source.reader(), checksum = Checksum {}
  header = Header { file_size: survey.file_size, filler, device: survey.device }
  checksum.add(edit out, header.line())
  for batch in 0..survey.batch_count() {
    for span in survey.plan(batch).writes { add_write(edit out, edit checksum, edit input, span) }
  }

  out.add(pack_format.last_line(checksum.value))
}

fn add_write(edit out: Writer, edit checksum: Checksum, edit input: io.Reader, write: Span) {
  checksum.add(edit out, pack_format.write_line(write))
  if not input.seek(write.start) { fail reading.changed(input) }
  while input.position() < write.end {
    size = min(reading.buffer_more(edit input, 1), write.end - input.position())
    if size == 0 { fail reading.changed(input) }
    checksum.add(edit out, input.buffered()[..size])
    input.skip(size)
  }

  checksum.add(edit out, "\n")
}

// The CRC-32 of what has been added so far.
type Checksum { value: u32 = 0 }

fn Checksum.add(edit self, edit out: Writer, bytes: [u8]) {
  out.add(bytes)
  @value = crc.crc32(@value, bytes)
}
