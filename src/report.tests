fn plain_row(kind: Str, span: Span, file_size: Size) -> Text {
  width = max("{file_size}".size, 5) + 2
  columns = [span.start, span.end, span.size()].map(number => "{number}".pad_start(width))
  "{kind.pad_end(6)}{columns.join("")}\n"
}

// Returns the smallest and the largest number of each length.
fn edge_numbers() -> List<Size> {
  var numbers: List<Size> = [0]
  for power in 1..=16 { numbers.extend([10.pow(power) - 1, 10.pow(power)]) }
  numbers.push(1 << 56)
  numbers
}

test "no column runs into another, whatever the lengths of the numbers" {
  numbers = edge_numbers()
  for last, file_size in numbers {
    var spans = List<Span>()
    for index, start in numbers[..last] {
      for end in [numbers[index + 1], file_size] { spans.push(Span { start, end }) }
    }

    expect Layout.new(file_size).rows("write ", spans).utf8_lossy()
      == spans.map(span => plain_row("write", span, file_size)).join("")
  }
}
