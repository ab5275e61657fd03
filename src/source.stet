// The file that a copy or a pack is made from.
import io

// `seen` is how the file was before any of it was read.
pub type Source { pub readonly file: read io.File, pub readonly kind: SourceKind, seen: io.Stat }

pub type SourceKind = original | pack

// Call this before reading `file`, so that any change from then on can be noticed.
pub fn Source.watch(file: io.File, kind: SourceKind) -> Source {
  Source { file, kind, seen: file.stat() }
}

// Fails if the file's size or modification time has changed since it was first watched.
pub fn Source.check_unchanged(self) {
  if @file.stat() != @seen { fail @file.error(:changed) }
}
