// Stands in for the file system's knowledge of holes, which the simulated disk doesn't have.
import grants
import ./holes { Holes }
import ./span { Span }

pub data FakeHoles { holes: List<Span> = [] }

pub FakeHoles is Holes {
  fn find(self, _place: grants.Readable, _device: Int, _inode: Int, size: Size) -> List<Span>? {
    if size == 0 { [] } else { span.intersection(@holes, [Span { start: 0, end: size }]) }
  }
}

// Makes a hole of each whole page of zeros, except those whose bit is set in `stored_pages`.
pub fn FakeHoles.of(bytes: [u8], page_size: Int, stored_pages: u8 = 0) -> FakeHoles {
  var holes = List<Span>()
  for page in 0..bytes.size.ceil_div(page_size) {
    (start, end) = (page * page_size, min((page + 1) * page_size, bytes.size))
    is_stored = ((stored_pages >> (page % 8)) & 1) == 1
    if not is_stored and bytes[start..end].all(byte => byte == 0) {
      holes.push(Span { start, end })
    }
  }

  FakeHoles { holes }
}
