// The C side of holes.stet. It runs in a sandbox, where it can read the files on the command line
// and write none. It can't open one under /dev or /proc there, or another user's private one.
// cc: -D_GNU_SOURCE
#include <errno.h>
#include <fcntl.h>
#include <sys/stat.h>
#include <unistd.h>
#include "stet.h"

// Reading this much takes about as long as finding a hole and starting a job after it. So once data
// begins, no hole is looked for this close to it, and a finely perforated file is mostly just read.
enum { SHORTEST_READ = 64 << 10 };

static SpanListOrNone holes_in(int file, off_t size) {
  SpanList holes = {0};
  for (off_t at = 0; at < size;) {
    off_t start = lseek(file, at, SEEK_HOLE);
    if (start < 0 && at == 0) return (SpanListOrNone){.is_some = false};
    if (start < at || start >= size) break;

    off_t end = lseek(file, start, SEEK_DATA);
    if (end > size || (end < 0 && errno == ENXIO)) end = size;  // ENXIO means that no data follows.
    if (end <= start) break;

    stet_push(&holes, (Span){.start = start, .end = end});
    at = end + SHORTEST_READ;
  }
  return (SpanListOrNone){.is_some = true, .value = holes};
}

static SpanListOrNone holes_find(Text path, int64_t device, int64_t inode, int64_t size) {
  SpanListOrNone holes = {.is_some = false};

  // The name may lead to something else by now, even a pipe, which mustn't block the open.
  int file = open(path.data, O_RDONLY | O_NONBLOCK | O_NOCTTY | O_CLOEXEC);
  if (file < 0) return holes;

  struct stat found;
  bool is_same_file =
      fstat(file, &found) == 0 && (int64_t)found.st_dev == device && (int64_t)found.st_ino == inode;
  if (is_same_file) holes = holes_in(file, size);
  close(file);
  return holes;
}
