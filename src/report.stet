// Prints the map and the plan. Each row is a word and three numbers, and every other line is blank
// or begins with #, so that a script can pick out the rows.
import cores
import io
import ./arguments { Byte }
import ./digits
import ./pack_format { Header }
import ./planned { Planned }
import ./span { Positive, Span }
import ./survey { Survey }

// Printing is quickest at some 200 KB a call. A run makes two rows of the map, and at most one
// write.
const map_batches_at_once = 2
const plan_batches_at_once = 4

// Prints the long runs, and the data between them.
pub fn print_map(survey: Survey, filler: Byte) {
  (file_size, min_run) = (survey.file_size, survey.min_run)
  layout = Layout.new(file_size)
  print("# Map of {bytes(file_size)}, with runs of {filler} of at least {bytes(min_run)}\n")
  print(layout.heading())
  tallies = print_batches(survey.batch_count(), map_batches_at_once, first => {
    (start, runs) = survey.long_runs(first, map_batches_at_once)
    (layout.map_rows(start, runs), Tally.of(runs))
  })

  var total = Tally {}
  for tally in tallies { total = total.plus(tally) }
  if survey.last_data() is some(last) { print(layout.rows("data  ", [last])) }
  print("# {counted(total.count, "run")}, {bytes(total.bytes)}\n")
}

pub fn print_header(header: Header) {
  print("# Pack for {bytes(header.file_size)}, with filler {Byte { value: header.filler }}\n")
}

pub fn print_plan(planned: any Planned) {
  // The totals are those of the whole file's plan.
  spec writes = planned.planned_writes(planned.batch_count())
  claim before print_cost(tally, cost, whole_cost) {
    tally.count == writes.size
      and tally.bytes == span.size_of(writes)
      and cost == planned.device().cost_of(writes)
      and whole_cost == planned.device().cost_of(span.between(0, planned.file_size()))
  }

  claim if succeeds { print_cost.calls.size == 1 }

  device = planned.device()
  layout = Layout.new(planned.file_size())
  prices = "{device.write_cost} per write and {device.byte_cost} per byte"
  print("# Plan for blocks of {bytes(device.block_size)}, at {prices}\n")
  print(layout.heading())
  tallies = print_batches(
    planned.batch_count(),
    plan_batches_at_once,
    first => plan_rows(planned, layout, first),
  )
  prove every index, tally in tallies {
    tally.is_between(
      planned.planned_writes(index * plan_batches_at_once),
      planned.planned_writes((index + 1) * plan_batches_at_once),
    )
  }

  var total = Tally {}
  for index, tally in tallies {
    invariant total.is_between([], planned.planned_writes(index * plan_batches_at_once))

    total = total.plus(tally)
  }

  whole_cost = device.cost(Int(planned.file_size() > 0), planned.file_size())
  print_cost(total, device.cost(total.count, total.bytes), whole_cost)
}

fn plan_rows(planned: any Planned, layout: Layout, first: Size) -> (List<u8>, Tally) {
  claim result.1.is_between(
    planned.planned_writes(first),
    planned.planned_writes(first + plan_batches_at_once),
  )

  stage = planned.plan(first, plan_batches_at_once)
  (layout.rows("write ", stage.writes), Tally.of(stage.writes))
}

fn print_cost(tally: Tally, cost: i128, whole_cost: i128) {
  print("# {counted(tally.count, "write")}, {bytes(tally.bytes)}, ")
  print("cost {cost} (the whole file would cost {whole_cost})\n")
}

pub fn print(output: [u8]) { io.with_stdout(add => add(output)) }

// How many spans there are, and how many bytes they have in all.
data Tally { count: Size = 0, bytes: Size = 0 }

fn Tally.of(spans: [Span]) -> Tally {
  Tally { count: spans.size, bytes: spans.sum(span => Int(span.size())) }
}

fn Tally.plus(self, other: Tally) -> Tally {
  Tally { count: @count + other.count, bytes: @bytes + other.bytes }
}

// Whether this tallies the spans that `after` has and `before` hasn't.
spec fn Tally.is_between(self, before: [Span], after: [Span]) -> Bool {
  @count == after.size - before.size and @bytes == span.size_of(after) - span.size_of(before)
}

// Makes the rows of `count` batches on all cores, prints them in order, and returns their tallies.
// `rows_of` is given the first of every `at_once` batches.
inline fn print_batches(
  count: Size,
  at_once: Positive,
  rows_of: concurrent fn(Size) -> (List<u8>, Tally),
) -> List<Tally> {
  firsts = List.filled_by(count.ceil_div(at_once), index => index * at_once)
  cores.fold(
    firsts,
    :in_order,
    List<Tally>(),
    first => rows_of(first),
    (edit tallies, take batch) => {
      (rows, tally) = batch
      print(rows)
      tallies.push(tally)
    },
  )
}

fn counted(count: Int, noun: Str) -> Text { "{count} {noun}{if count == 1 { "" } else { "s" }}" }

fn bytes(count: Int) -> Text { counted(count, "byte") }

// Lines up rows in columns that fit any offset in the file, so every row has the same size.
type Layout { column_width: Size }

const kind_width = 6

fn Layout.new(file_size: Size) -> Layout { Layout { column_width: max("{file_size}".size, 5) + 2 } }

fn Layout.row_size(self) -> Size { kind_width + 3 * @column_width + 1 }

fn Layout.heading(self) -> Text {
  names = ["start", "end", "bytes"].map(name => name.pad_start(@column_width))
  "{"#".pad_end(kind_width)}{names.join("")}\n"
}

// Returns the map's rows for `runs`, and for the data before each. The last row ended at `start`.
fn Layout.map_rows(self, start: Size, runs: [Span]) -> List<u8> {
  row_size = @row_size()
  var rows = List.filled(2 * runs.size * row_size, u8(' ')), used: Size = 0, at = start
  for run in runs {
    if at < run.start {
      @fill(edit rows[used..used + row_size], "data  ", Span { start: at, end: run.start })
      used += row_size
    }

    @fill(edit rows[used..used + row_size], "filler", run)
    used += row_size
    at = run.end
  }

  rows.truncate(used)
  rows
}

fn Layout.rows(self, kind: Str, spans: [Span]) -> List<u8> {
  row_size = @row_size()
  var rows = List.filled(spans.size * row_size, u8(' '))
  for index, span in spans { @fill(edit rows.chunk(index, row_size), kind, span) }
  rows
}

// Fills in a row of spaces, from right to left.
inline fn Layout.fill(self, edit row: [u8], kind: Str, span: Span) {
  row[row.size - 1] = '\n'
  digits.put_before(edit row, kind_width + 3 * @column_width, span.size())
  digits.put_before(edit row, kind_width + 2 * @column_width, span.end)
  digits.put_before(edit row, kind_width + @column_width, span.start)
  row[..kind_width].copy_from(kind.bytes)
}
