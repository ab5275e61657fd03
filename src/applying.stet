// Carries out a plan on the target that the user named. target.stet takes the steps for one that
// exists, and creating.stet those for one that has to be made.
import io
import ./creating
import ./drafts { Draft }
import ./planned { Planned }
import ./source { Source }
import ./target

// Asks for a file at `path` that has `size` bytes, and is prefilled with `filler`.
pub data Request { path: Path, size: Size, filler: u8, may_create: Bool, is_trusted: Bool }

// A target that's ready for a plan of `source`. It's opened apart from being written, so that a
// wrong one can be refused without waiting for the scan.
pub type Target { pub readonly request: Request, pub readonly source: Source, file: TargetFile }

type TargetFile = existing(io.File) | new(Draft)

pub fn Target.open(request: Request, source: Source) -> Target {
  claim if succeeds {
    identical(result.request, request) and identical(result.source, source)
  }

  // Nothing is made unless that's allowed.
  claim never uses files except [creating.begin, target.open]
  claim before creating.begin(path, from, size, filler, _) {
    request.may_create
      and path == request.path
      and identical(from, source)
      and size == request.size
      and filler == request.filler
  }

  // A target has either just been filled, or has been accepted.
  claim if succeeds {
    match result.file {
      :new(draft) => any creating.begin returned some(made) { made.file.name == draft.file.name }
      :existing(file) => was_accepted(file, request.path, source, request.size)
    }
  }

  if request.may_create
      and creating.begin(request.path, source, request.size, request.filler) is some(draft) {
    return Target { request, source, file: :new(draft) }
  }

  Target { request, source, file: :existing(target.open(request.path, source, request.size)) }
}

// Makes the target a copy of the original, by this plan. Fails if the source has changed.
pub fn Target.make_copy<P: Planned>(take self, planned: P) {
  // The plan goes to this target, or to a file that took its name and has been accepted. Only the
  // user can trust a file that this run didn't fill.
  claim never uses files except [files.read, creating.finish, target.open, target.carry_out]
  claim before creating.finish<P>(draft, path, from, applied) {
    @file is :new(begun)
      and draft.file.name == begun.file.name
      and path == @request.path
      and identical(from, @source)
      and identical(applied, planned)
  }

  claim before target.carry_out<P>(file, path, from, applied, filler, is_trusted) {
    path == @request.path
      and identical(from, @source)
      and identical(applied, planned)
      and filler == @request.filler
      and is_trusted == @request.is_trusted
      and match @file {
        :existing(opened) => file.name == opened.name
        :new(_) => was_accepted(file, path, @source, planned.file_size())
      }
  }

  claim if succeeds { creating.finish returned true or target.carry_out returned _ }

  Target { request, source, file } = take self
  existing = match take file {
    :existing(opened) => opened
    :new(draft) => {
      if creating.finish(draft, request.path, source, planned) { return }
      target.open(request.path, source, planned.file_size())
    }
  }

  target.carry_out(existing, request.path, source, planned, request.filler, request.is_trusted)
}

spec fn was_accepted(file: io.File, path: Path, source: Source, size: Int) -> Bool {
  any target.open(at, from, needed) returned opened {
    at == path and identical(from, source) and needed == size and opened.name == file.name
  }
}
