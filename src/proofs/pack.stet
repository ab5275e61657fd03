// Lemmas about where a pack has its writes.
part of pack

proof fn each_write_has_a_place(batches: [Batch]) {
  claim writes_in(batches).size == places_in(batches).size

  if batches.size > 0 { each_write_has_a_place(batches[..batches.size - 1]) }
}

proof fn batch_is_located(pack: Pack, batch: Size) {
  require batch < pack.batches.size

  spec (writes, places) = (pack.batches[batch].writes.spans, pack.batches[batch].places.spans)
  claim writes_in(pack.batches[..batch]) + writes == writes_in(pack.batches[..batch + 1])
  claim every index, write in writes {
    every at in write.start..write.end {
      pack.offset_of(at) == places[index].start + at - write.start
    }
  } by {
    write_is_found(writes_in(pack.batches), writes_in(pack.batches[..batch]).size + index)
  }

  spec (before, after) = (pack.batches[..batch], pack.batches[batch + 1..])
  each_write_has_a_place(before)
  prove pack.batches == before + [pack.batches[batch]] + after
  prove writes_in(pack.batches) == writes_in(before) + writes + writes_in(after)
  prove places_in(pack.batches) == places_in(before) + places + places_in(after)
}

proof fn write_is_found(writes: [Span], index: Int) {
  require are_in_order(writes), 0 <= index < writes.size
  claim every at in writes[index].start..writes[index].end {
    writes.find_where(write => at < write.end) == index
  }
}
