// Prints the map and the plan. Each row is a word and three numbers, and every other line is blank
// or begins with #, so that a script can pick out the rows.
import io
import ./arguments { Byte }
import ./plan { Device }
import ./span { Positive, Span }
import ./survey { Survey }

// Prints the long runs, and the data between them.
pub fn print_map(add: fn([u8]) fails io.Error, survey: Survey, filler: Byte, min_run: Positive) {
  file_size = survey.file_size
  add("# Map of {bytes(file_size)}, with runs of {filler} of at least {bytes(min_run)}\n")
  var rows = Rows.new(file_size)
  add(rows.heading())

  var at: Size = 0
  for run in survey.long_runs {
    if at < run.start { rows.print(add, "data", Span { start: at, end: run.start }) }
    rows.print(add, "filler", run)
    at = run.end
  }

  if at < file_size { rows.print(add, "data", Span { start: at, end: file_size }) }
  add("# {counted(survey.long_runs.size, "run")}, {bytes(total_size(survey.long_runs))}\n")
}

pub fn print_plan(add: fn([u8]) fails io.Error, survey: Survey, device: Device) {
  prices = "{device.write_cost} per write and {device.byte_cost} per byte"
  add("# Plan for blocks of {bytes(device.block_size)}, at {prices}\n")
  var rows = Rows.new(survey.file_size)
  add(rows.heading())
  for write in survey.writes { rows.print(add, "write", write) }

  written = total_size(survey.writes)
  cost = device.cost(survey.writes.size, written)
  whole_cost = device.cost(Int(survey.file_size > 0), survey.file_size)
  add("# {counted(survey.writes.size, "write")}, {bytes(written)}, ")
  add("cost {cost} (the whole file would cost {whole_cost})\n")
}

fn total_size(spans: [Span]) -> Size { spans.sum(span => Int(span.size())) }

fn counted(count: Int, noun: Str) -> Text { "{count} {noun}{if count == 1 { "" } else { "s" }}" }

fn bytes(count: Int) -> Text { counted(count, "byte") }

// Lines up rows in columns that fit any offset in the file. `line` is reused, since there can be
// millions of rows.
type Rows { number_width: Size, line: Text = "" }

const kind_width = 6

fn Rows.new(file_size: Size) -> Rows { Rows { number_width: max("{file_size}".size, 5) } }

fn Rows.heading(self) -> Text {
  names = ["start", "end", "bytes"].map(name => name.pad_start(@number_width + 2))
  "{"#".pad_end(kind_width)}{names.join("")}\n"
}

fn Rows.print(edit self, add: fn([u8]) fails io.Error, kind: Str, span: Span) {
  @line.clear()
  @line.add(kind)
  for _ in kind.size..kind_width { @line.push(' ') }
  for number in [span.start, span.end, span.size()] {
    for _ in digit_count(number)..@number_width + 2 { @line.push(' ') }
    @line.add_int(number)
  }

  @line.push('\n')
  add(@line)
}

fn digit_count(number: Size) -> Int {
  var count = 1, rest = number
  while rest >= 10 {
    rest /= 10
    count += 1
  }

  count
}
