fn check(spans: [Span]) {
  var expanded = List<Span>()
  CompactSpans.of(spans).append_to(edit expanded)
  expect expanded == spans
}

// The number's low bits choose its scale, so that fields of every width come up.
fn scaled(number: u64) -> Size { Int(number >> 16 >> (number % 48)) }

type Steps = List<(u64, u64)> where it.size <= 100

test "spans come back as they were given" (steps: Steps) {
  var spans = List<Span>(), at: Size = 0
  for (distance, size) in steps {
    start = at + scaled(distance)
    at = start + scaled(size) + 1
    spans.push(Span { start, end: at })
  }

  check(spans)
}

test "the narrowest and the widest fields come back" {
  most = 1 << 56
  check([])
  check([Span { start: 5, end: 6 }, Span { start: 6, end: 7 }])
  check([Span { start: 0, end: most }])
  check([Span { start: 0, end: 128 }, Span { start: most - 1, end: most }])
  check([Span { start: 0, end: 1 }, Span { start: 100, end: most }])
}

test "close, short spans take a few bytes each" {
  spans = List.filled_by(1000, index => Span { start: index * 1500, end: index * 1500 + 1200 })
  expect CompactSpans.of(spans).bytes.size == 1000 * (9 + 11) / 8 + 8
}
