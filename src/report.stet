// Prints the map. Each row is a word and three numbers, and every other line is blank or begins
// with #, so that a script can pick out the rows.
import io
import ./arguments { Byte }
import ./span { Positive, Span }

// Prints each of `runs` that has `min_run` bytes or more, and the data between those.
pub fn print_map(
  add: fn([u8]) fails io.Error,
  runs: [Span],
  file_size: Size,
  filler: Byte,
  min_run: Positive,
) {
  add("# Map of {bytes(file_size)}, with runs of {filler} of at least {bytes(min_run)}\n")
  var rows = Rows.new(file_size)
  add(rows.heading())

  var at: Size = 0, run_count = 0, filler_bytes = 0
  for run in runs {
    if run.size() < min_run { continue }
    if at < run.start { rows.print(add, "data", Span { start: at, end: run.start }) }
    rows.print(add, "filler", run)
    at = run.end
    run_count += 1
    filler_bytes += run.size()
  }

  if at < file_size { rows.print(add, "data", Span { start: at, end: file_size }) }
  add("# {run_count.with_noun("run", "runs")}, {bytes(filler_bytes)}\n")
}

fn bytes(count: Int) -> Text { count.with_noun("byte", "bytes") }

// Lines up rows in columns that fit any offset in the file. `line` is reused, since there can be
// millions of rows.
type Rows { number_width: Size, line: Text = "" }

const kind_width = 6

fn Rows.new(file_size: Size) -> Rows { Rows { number_width: max("{file_size}".size, 5) } }

fn Rows.heading(self) -> Text {
  names = ["start", "end", "bytes"].map(name => name.pad_start(@number_width + 2))
  "{"#".pad_end(kind_width)}{names.join("")}\n"
}

fn Rows.print(edit self, add: fn([u8]) fails io.Error, kind: Str, span: Span) {
  @line.clear()
  @line.add(kind)
  for _ in kind.size..kind_width { @line.push(' ') }
  for number in [span.start, span.end, span.size()] {
    for _ in digit_count(number)..@number_width + 2 { @line.push(' ') }
    @line.add_int(number)
  }

  @line.push('\n')
  add(@line)
}

fn digit_count(number: Size) -> Int {
  var count = 1, rest = number
  while rest >= 10 {
    rest /= 10
    count += 1
  }

  count
}
