// Returns the start and end of each span of each load.
fn loads_of(bounds: [(Int, Int)], size: Positive) -> List<List<(Int, Int)>> {
  var loader = Loader.new(bounds.map(((start, end)) => Span { start, end }), size)
  var loads = List<List<(Int, Int)>>()
  while loader.next() is some(load) {
    expect load.window.start == load.spans.first()?.start
      and load.window.end == load.spans.last()?.end
    loads.push(load.spans.map(span => (Int(span.start), Int(span.end))))
  }

  loads
}

test "a long span is cut from its start" {
  expect loads_of([(3, 8)], 4) == [[(3, 7)], [(7, 8)]]
  expect loads_of([(3, 7)], 4) == [[(3, 7)]]
}

test "spans share a load while they're near and they fit" {
  expect loads_of([(0, 5), (6, 8), (9, 10)], 4) == [[(0, 4)], [(4, 5), (6, 8)], [(9, 10)]]
  expect loads_of([(0, 1), (4096, 4097), (8193, 8194)], 9999)
    == [[(0, 1), (4096, 4097)], [(8193, 8194)]]
}

expect loads_of([], 4) == []
