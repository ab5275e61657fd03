// Lemmas about where a pack has its writes.
part of pack_reading

proof fn each_write_has_a_place(batches: [Batch]) {
  claim writes_in(batches).size == places_in(batches).size

  if batches.size > 0 { each_write_has_a_place(batches[..batches.size - 1]) }
}

proof fn batch_is_located(pack: Pack, batch: Size) {
  require batch < pack.batches.size

  spec (writes, places) = (pack.batches[batch].writes.spans, pack.batches[batch].places.spans)
  claim writes_in(pack.batches[..batch]) + writes == writes_in(pack.batches[..batch + 1])
  claim every index, write in writes {
    every at in write.start..write.end {
      pack.offset_of(at) == places[index].start + at - write.start
    }
  }

  spec (before, after) = (pack.batches[..batch], pack.batches[batch + 1..])
  each_write_has_a_place(before)
  prove pack.batches == before + [pack.batches[batch]] + after
  prove writes_in(pack.batches) == writes_in(before) + writes + writes_in(after)
}

proof fn writes_join(
  contents: [u8],
  start: Int,
  writes: [Span],
  places: [Span],
  more: [Span],
  more_places: [Span],
) {
  spec middle = position_after(start, places, places.size)

  require has_writes(contents, start, writes, places),
    has_writes(contents, middle, more, more_places)

  claim has_writes(contents, start, writes + more, places + more_places)
}

proof fn stage_is_in_place(pack: Pack, first: Size, next: Size) {
  require first < next <= pack.batches.size

  spec (before, writes) = (writes_in(pack.batches[..first]), writes_in(pack.batches[first..next]))
  spec end = pack.batches.get(next)?.start else pack.header.file_size
  claim pack.header.allows(writes) and are_within(writes, pack.batches[first].start, end)
  claim before + writes == writes_in(pack.batches[..next])
  claim (before + writes).is_prefix_of(writes_in(pack.batches))

  prove writes_in(pack.batches[..next]) == before + writes
  prove writes_in(pack.batches) == before + writes + writes_in(pack.batches[next..])
}
