// Prints the map and the plan. Each row is a word and three numbers, and every other line is blank
// or begins with #, so that a script can pick out the rows.
import cores
import io
import ./arguments { Byte }
import ./digits
import ./span { Positive, Span }
import ./survey { Survey }

// Printing is quickest at some 200 KB a call. A run makes two rows of the map, and at most one
// write.
const map_batches_at_once = 2
const plan_batches_at_once = 4

// Prints the long runs, and the data between them.
pub fn print_map(survey: Survey, filler: Byte) {
  (file_size, min_run) = (survey.file_size, survey.min_run)
  layout = Layout.new(file_size)
  print("# Map of {bytes(file_size)}, with runs of {filler} of at least {bytes(min_run)}\n")
  print(layout.heading())
  tally = print_batches(survey.batch_count(), map_batches_at_once, first => {
    (start, runs) = survey.long_runs(first, map_batches_at_once)
    (layout.map_rows(start, runs), Tally.of(runs))
  })

  if survey.last_data() is some(last) { print(layout.rows("data  ", [last])) }
  print("# {counted(tally.count, "run")}, {bytes(tally.bytes)}\n")
}

pub fn print_plan(survey: Survey) {
  device = survey.device
  layout = Layout.new(survey.file_size)
  prices = "{device.write_cost} per write and {device.byte_cost} per byte"
  print("# Plan for blocks of {bytes(device.block_size)}, at {prices}\n")
  print(layout.heading())
  tally = print_batches(survey.batch_count(), plan_batches_at_once, first => {
    stage = survey.plan(first, plan_batches_at_once)
    (layout.rows("write ", stage.writes), Tally.of(stage.writes))
  })

  cost = device.cost(tally.count, tally.bytes)
  whole_cost = device.cost(Int(survey.file_size > 0), survey.file_size)
  print("# {counted(tally.count, "write")}, {bytes(tally.bytes)}, ")
  print("cost {cost} (the whole file would cost {whole_cost})\n")
}

pub fn print(output: [u8]) { io.with_stdout(add => add(output)) }

// How many spans there are, and how many bytes they have in all.
data Tally { count: Size = 0, bytes: Size = 0 }

fn Tally.of(spans: [Span]) -> Tally {
  Tally { count: spans.size, bytes: spans.sum(span => Int(span.size())) }
}

// Makes the rows of `count` batches on all cores, prints them in order, and adds up their tallies.
// `rows_of` is given the first of every `at_once` batches.
fn print_batches(
  count: Size,
  at_once: Positive,
  rows_of: concurrent fn(Size) -> (List<u8>, Tally),
) -> Tally {
  firsts = List.filled_by(count.ceil_div(at_once), index => index * at_once)
  cores.fold(
    firsts,
    :in_order,
    Tally {},
    first => rows_of(first),
    (edit total, take batch) => {
      (rows, tally) = batch
      print(rows)
      total = Tally { count: total.count + tally.count, bytes: total.bytes + tally.bytes }
    },
  )
}

fn counted(count: Int, noun: Str) -> Text { "{count} {noun}{if count == 1 { "" } else { "s" }}" }

fn bytes(count: Int) -> Text { counted(count, "byte") }

// Lines up rows in columns that fit any offset in the file, so every row has the same size.
type Layout { column_width: Size }

const kind_width = 6

fn Layout.new(file_size: Size) -> Layout { Layout { column_width: max("{file_size}".size, 5) + 2 } }

fn Layout.row_size(self) -> Size { kind_width + 3 * @column_width + 1 }

fn Layout.heading(self) -> Text {
  names = ["start", "end", "bytes"].map(name => name.pad_start(@column_width))
  "{"#".pad_end(kind_width)}{names.join("")}\n"
}

// Returns the map's rows for `runs`, and for the data before each. The last row ended at `start`.
fn Layout.map_rows(self, start: Size, runs: [Span]) -> List<u8> {
  row_size = @row_size()
  var rows = List.filled(2 * runs.size * row_size, u8(' ')), used: Size = 0, at = start
  for run in runs {
    if at < run.start {
      @fill(edit rows[used..used + row_size], "data  ", Span { start: at, end: run.start })
      used += row_size
    }

    @fill(edit rows[used..used + row_size], "filler", run)
    used += row_size
    at = run.end
  }

  rows.truncate(used)
  rows
}

fn Layout.rows(self, kind: Str, spans: [Span]) -> List<u8> {
  row_size = @row_size()
  var rows = List.filled(spans.size * row_size, u8(' '))
  for index, span in spans { @fill(edit rows.chunk(index, row_size), kind, span) }
  rows
}

// Fills in a row of spaces, from right to left.
inline fn Layout.fill(self, edit row: [u8], kind: Str, span: Span) {
  row[row.size - 1] = '\n'
  digits.put_before(edit row, kind_width + 3 * @column_width, span.size())
  digits.put_before(edit row, kind_width + 2 * @column_width, span.end)
  digits.put_before(edit row, kind_width + @column_width, span.start)
  row[..kind_width].copy_from(kind.bytes)
}
