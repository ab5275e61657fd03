// Lemmas about where a pack has its writes.
part of pack

proof fn each_write_has_a_place(batches: [Batch]) {
  claim writes_in(batches).size == places_in(batches).size

  if batches.size > 0 { each_write_has_a_place(batches[..batches.size - 1]) }
}

proof fn batch_is_located(pack: Pack, batch: Size) {
  require batch < pack.batches.size

  spec (writes, places) = (pack.batches[batch].writes.spans, pack.batches[batch].places.spans)
  claim writes_in(pack.batches[..batch]) + writes == writes_in(pack.batches[..batch + 1])
  claim every index, write in writes {
    every at in write.start..write.end {
      pack.offset_of(at) == places[index].start + at - write.start
    }
  } by {
    write_is_found(writes_in(pack.batches), writes_in(pack.batches[..batch]).size + index)
  }

  spec (before, after) = (pack.batches[..batch], pack.batches[batch + 1..])
  each_write_has_a_place(before)
  prove pack.batches == before + [pack.batches[batch]] + after
  prove writes_in(pack.batches) == writes_in(before) + writes + writes_in(after)
  prove places_in(pack.batches) == places_in(before) + places + places_in(after)
}

proof fn write_is_found(writes: [Span], index: Int) {
  require are_in_order(writes), 0 <= index < writes.size
  claim every at in writes[index].start..writes[index].end {
    writes.find_where(write => at < write.end) == index
  }
}

proof fn byte_is_found(pack: Pack, saved: Saved, at: Size) {
  require saved.is_within_original(),
    pack.found().is_read_from(saved.pack()),
    covers(saved.writes, at)
  claim saved.pack().get(pack.offset_of(at)) == saved.original.get(at)

  pack_promises.a_pack_reads_back(saved, pack.found())
  if saved.writes.find_where(write => write.start <= at < write.end) is some(index) {
    write_is_found(saved.writes, index)
    prove pack_promises.has_data(saved, pack.found(), saved.pack(), index)
    spec write = saved.writes[index]
    prove saved.original[write.start..write.end][at - write.start] == saved.original[at]
  }
}

proof fn writes_join(
  contents: [u8],
  start: Int,
  writes: [Span],
  places: [Span],
  more: [Span],
  more_places: [Span],
) {
  spec middle = position_after(start, places, places.size)

  require has_writes(contents, start, writes, places),
    has_writes(contents, middle, more, more_places)

  claim has_writes(contents, start, writes + more, places + more_places)

  prove every index in 0..writes.size + more.size {
    position_after(start, places + more_places, index)
      == if index < writes.size {
        position_after(start, places, index)
      } else {
        position_after(middle, more_places, index - writes.size)
      }
  }
}

proof fn stage_is_in_place(pack: Pack, first: Size, next: Size) {
  require first < next <= pack.batches.size

  spec (before, writes) = (writes_in(pack.batches[..first]), writes_in(pack.batches[first..next]))
  spec end = pack.batches.get(next)?.start else pack.header.file_size
  claim pack.header.allows(writes) and are_within(writes, pack.batches[first].start, end)
  claim before + writes == writes_in(pack.batches[..next])
  claim (before + writes).is_prefix_of(writes_in(pack.batches))

  prove writes_in(pack.batches[..next]) == before + writes
  prove writes_in(pack.batches) == before + writes + writes_in(pack.batches[next..])
  middle_is_in_place(pack.header, before, writes, writes_in(pack.batches[next..]))
}

proof fn middle_is_in_place(header: Header, before: [Span], middle: [Span], after: [Span]) {
  require header.allows(before + middle + after)
  claim header.allows(middle) and are_within(middle, end_of(before), end_of(before + middle))

  prove every index in 0..middle.size {
    middle[index] == (before + middle + after)[before.size + index]
  }
}
