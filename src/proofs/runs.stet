// How the plain scan of a part compares with that of the whole file.
part of runs

// `whole` is the file up to the end of `part`. Once the part has had data, the two scans agree.
proof fn parts_join(part: Part, whole: [u8], count: Size) {
  require part.start <= count <= part.end, whole.size == part.end
  require every at in part.start..part.end { whole[at] == part.bytes[at] }

  spec (filler, wanted) = (part.filler, part.wanted)
  spec open = plain.run_start(whole, filler, part.start)
  spec earlier = wanted.among(plain.ended_runs(whole, filler, part.start))
  spec found = wanted.among(plain.ended_runs(whole, filler, count))
  spec inner = scan.inner_runs(wanted, part.bytes, filler, count)
  claim if part.data is some(data) and data.start < count {
    plain.run_start(whole, filler, count) == plain.run_start(part.bytes, filler, count)
      and found == earlier + wanted.among(span.between(open, data.start)) + inner
  } else {
    plain.run_start(whole, filler, count) == open and found == earlier and inner == []
  }

  if count > part.start {
    parts_join(part, whole, count - 1)
    unfold plain.ended_runs(whole, filler, count)
    unfold plain.ended_runs(part.bytes, filler, count)
    cases plain.is_data(whole, filler, count - 1)
  } else {
    filler_ends_no_run(part.bytes, filler, count)
  }
}

proof fn filler_ends_no_run(bytes: [u8], filler: u8, count: Size) {
  require plain.is_blank(bytes, filler, 0, count)
  claim plain.ended_runs(bytes, filler, count) == []
}
