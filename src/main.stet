// The command line, the order of the work, and the exit codes.
import cli
import error
import file_changes
import file_details
import grants
import io
import system { Disk }
import unix { Terminal }
import ./arguments { Byte, ByteCount }
import ./copying
import ./creating
import ./drafts { Draft }
import ./pack { Pack }
import ./packing
import ./plan { Cost, Device }
import ./planned { Planned }
import ./report
import ./source { Source }
import ./span { Positive }
import ./survey { Survey }
import ./target

// Maps the long runs of filler in a file, and plans the cheapest writes that reproduce the rest.
data Options {
  file: cli.File,
  filler: Byte?,  // the byte that blank regions hold (0x00 by default)
  min_run: ByteCount?,  // the shortest run that the map shows (4096 by default)
  block_size: ByteCount?,  // every write starts at a multiple of this (4096 by default)
  whole_blocks: Bool,  // end every write on a block boundary too, or at the end of the file
  write_cost: Cost?,  // what each write costs, in any unit (16384 by default)
  byte_cost: Cost?,  // what each byte written costs, in the same unit (1 by default)
  apply: cli.File?,  // carry out the plan on this prefilled file, which has to be the same size
  trust_target: Bool,  // don't read the target's gaps to check that it's prefilled
  create: Bool,  // if the target is missing, make it and fill it with the filler
  pack: cli.File?,  // save the plan and its data in this file
  from_pack: Bool,  // FILE is a pack: check it, and take its plan
}
  where apply is not none or not trust_target, "--trust-target needs --apply",
    apply is not none or not create, "--create needs --apply",
    pack is none or apply is none, "--pack can't be used with --apply",
    pack is none or not from_pack, "--pack can't be used with --from-pack",
    not from_pack
      or (filler is none
        and min_run is none
        and block_size is none
        and write_cost is none
        and byte_cost is none),
    "--from-pack can't be used with -f, -m, -b, -w or -c, since a pack has its own plan",
    not from_pack or not whole_blocks,
    "--from-pack can't be used with --whole-blocks, since a pack has its own plan"

Options is cli.Cli {
  file as "FILE",
  filler as "-f --filler BYTE",
  min_run as "-m --min-run SIZE",
  block_size as "-b --block-size SIZE",
  write_cost as "-w --write-cost COST",
  byte_cost as "-c --byte-cost COST",
  apply as "--apply TARGET",
  pack as "--pack PACK"
}

// The defaults aren't in Options, since --from-pack has to know whether an option was given.
fn Options.filler_byte(self) -> u8 { @filler?.value else 0 }

fn Options.shortest_run(self) -> Positive { @min_run?.value else 4096 }

fn Options.device(self) -> Device {
  Device {
    block_size: @block_size?.value else 4096,
    write_cost: @write_cost else 16_384,
    byte_cost: @byte_cost else 1,
    whole_blocks: @whole_blocks,
  }
}

spec fn Options.asks_for(self, survey: Survey) -> Bool {
  survey.is_right(@filler?.value else 0)
    and survey.min_run == (@min_run?.value else 4096)
    and survey.device.block_size == (@block_size?.value else 4096)
    and survey.device.write_cost == (@write_cost else 16_384)
    and survey.device.byte_cost == (@byte_cost else 1)
    and survey.device.whole_blocks == @whole_blocks
}

fn Options.survey(self, source: io.File) -> Survey {
  Survey.read(source, grants.readable(@file.path()), @filler_byte(), @shortest_run(), @device())
}

fn survey_and_apply(options: Options, source: Source, target_path: Path) -> Survey {
  // A target that's refused is left as it was, and the only file that's written is the one that was
  // accepted or made, for this original's size and this filler.
  claim never uses files except [files.read, open_target, make_copy, drafts.discard]
  claim before open_target(given, path, from, size, filler) {
    identical(given, options)
      and path == target_path
      and identical(from, source)
      and filler == options.filler_byte()
      and any io.File.size(sized) returned found {
        sized.name == source.file.name and found == size
      }
  }

  claim before make_copy(given, to, path, from, _, filler) {
    identical(given, options)
      and path == target_path
      and identical(from, source)
      and filler == options.filler_byte()
      and was_opened(to)
  }

  // The plan that's carried out is the one that's returned, and so printed.
  claim if succeeds {
    any make_copy<Survey>(_, _, _, _, applied, _) returned _ { identical(applied, result) }
  }

  claim if succeeds { options.asks_for(result) }

  // The target is opened first, so that a wrong one is refused without waiting for the scan.
  filler = options.filler_byte()
  to = open_target(options, target_path, source, source.file.size(), filler)
  survey = options.survey(source.file)
  make_copy(options, to, target_path, source, survey, filler)
  survey
}

// `source` is the file that `pack` was read from.
fn apply_pack(options: Options, source: Source, pack: Pack, target_path: Path) {
  // The same holds, for the size and the filler in the pack.
  claim never uses files except [files.read, open_target, make_copy, drafts.discard]
  claim before open_target(given, path, from, size, filler) {
    identical(given, options)
      and path == target_path
      and identical(from, source)
      and filler == pack.header.filler
      and size == pack.header.file_size
  }

  claim before make_copy(given, to, path, from, _, filler) {
    identical(given, options)
      and path == target_path
      and identical(from, source)
      and filler == pack.header.filler
      and was_opened(to)
  }

  claim if succeeds {
    any make_copy<Pack>(_, _, _, _, applied, _) returned _ { identical(applied, pack) }
  }

  (size, filler) = (pack.header.file_size, pack.header.filler)
  to = open_target(options, target_path, source, size, filler)
  make_copy(options, to, target_path, source, pack, filler)
}

type Target = existing(io.File) | new(Draft)

spec fn Target.name(self) -> Str {
  match self {
    :existing(file) => file.name
    :new(draft) => draft.file.name
  }
}

fn open_target(options: Options, path: Path, source: Source, size: Size, filler: u8) -> Target {
  // Nothing is made without --create.
  claim never uses files except [creating.begin, target.open]
  claim before creating.begin(at, from, new_size, byte, _) {
    options.create
      and at == path
      and identical(from, source)
      and new_size == size
      and byte == filler
  }

  // A target has either just been filled, or has been accepted.
  claim if succeeds {
    match result {
      :new(draft) => any creating.begin returned some(made) { made.file.name == draft.file.name }
      :existing(file) => was_accepted(file, path, source, size)
    }
  }

  if options.create and creating.begin(path, source, size, filler) is some(draft) {
    return :new(draft)
  }

  :existing(target.open(path, source, size))
}

spec fn was_accepted(file: io.File, path: Path, source: Source, size: Int) -> Bool {
  any target.open(at, from, needed) returned opened {
    at == path and identical(from, source) and needed == size and opened.name == file.name
  }
}

spec fn was_opened(to: Target) -> Bool {
  any open_target returned opened {
    opened.name() == to.name() and (opened is :new(_)) == (to is :new(_))
  }
}

// Makes a copy in `to`, which was opened for `path`. Fails if `source` has changed.
fn make_copy<P: Planned>(
  options: Options,
  take to: Target,
  path: Path,
  source: Source,
  planned: P,
  filler: u8,
) {
  // The plan goes to that target, or to a file that took its name and has been accepted. Only the
  // user can trust a file that this run didn't fill.
  claim never uses files except [files.read, creating.finish, target.open, carry_out]
  claim before creating.finish<P>(draft, at, from, applied) {
    draft.file.name == to.name()
      and at == path
      and identical(from, source)
      and identical(applied, planned)
  }

  claim before carry_out<P>(file, at, from, applied, byte, is_trusted) {
    at == path
      and from.name == source.file.name
      and identical(applied, planned)
      and byte == filler
      and is_trusted == options.trust_target
      and match to {
        :existing(opened) => file.name == opened.name
        :new(_) => was_accepted(file, path, source, planned.file_size())
      }
  }

  claim if succeeds { creating.finish returned true or carry_out returned _ }

  file = match take to {
    :existing(opened) => opened
    :new(draft) => {
      if creating.finish(draft, path, source, planned) { return }
      target.open(path, source, planned.file_size())
    }
  }

  carry_out(file, path, source.file, planned, filler, options.trust_target)
  source.check_unchanged()
}

// Makes a copy in `file`, which already existed at `path`.
fn carry_out<P: Planned>(
  file: io.File,
  path: Path,
  source: io.File,
  planned: P,
  filler: u8,
  is_trusted: Bool,
) {
  // Only that file is written, and only once it has been checked for this filler and this plan.
  claim never uses files except [files.read, copying.apply, io.sync_parent]
  claim before copying.apply<P>(to, from, applied, _) {
    to.name == file.name and from.name == source.name and identical(applied, planned)
  }

  claim before copying.apply(_, _, _, _) {
    is_trusted or any target.check_prefilled<P>(checked, _, byte, wanted, _) returned _ {
      checked.name == file.name and byte == filler and identical(wanted, planned)
    }
  }

  claim if succeeds { copying.apply returned _ }

  if not is_trusted {
    target.check_prefilled(file, grants.readable(path), filler, planned)
  }

  target.check_in_place(file.stat(), path, planned.file_size())
  copying.apply(file, source, planned)
  io.sync_parent(path)  // Whoever made the target may not have synced its name.
  target.check_in_place(file.stat(), path, planned.file_size())
}

fn survey_and_pack(options: Options, source: io.File, pack_path: Path) -> Survey {
  // The only file that's written is the pack, once its place has been accepted.
  claim never uses files except [
    files.read,
    Draft.open,
    file_changes.write_from,
    packing.write,
    Draft.publish,
    drafts.discard,
    io.sync_parent,
  ]
  claim before Draft.open(path, from, _) {
    from.name == source.name
      and (any file_details.resolve_link(named) returned led_to {
        named == pack_path and led_to == path
      })
      and any packing.check_place(checked, original) returned _ {
        checked == pack_path and original.name == source.name
      }
  }

  claim before file_changes.write_from(file, at, _) {
    at == 0 and any Draft.open returned draft { draft.file.name == file.name }
  }

  // It's this original's pack, for the plan that's returned, and so printed.
  claim before packing.write(_, from, _, filler) {
    from.name == source.name and filler == options.filler_byte()
  }

  claim if succeeds {
    any packing.write(_, _, written, _) returned _ { identical(written, result) }
  }

  claim if succeeds { options.asks_for(result) and Draft.publish returned _ }

  packing.check_place(pack_path, source)
  path = file_details.resolve_link(pack_path)
  draft = Draft.open(path, source, :writable)

  // A change to the original has to be noticed before the pack gets its name.
  watched = Source.watch(source, :original)
  survey = options.survey(source)
  file_changes.write_from(draft.file, 0, out => {
    packing.write(edit out, source, survey, options.filler_byte())
  })

  watched.check_unchanged()
  draft.publish()
  io.sync_parent(path)
  survey
}

// What a file on the command line is to the run, and what a report that's printed into it would do.
table Role    | noun: Literal | harm: Literal {
  original    | "original"    | "change"
  source_pack | "pack"        | "change"
  target      | "target"      | "spoil"
  new_pack    | "pack"        | "spoil"
}

fn Options.named_files(self) -> List<(Role, Path)> {
  role: Role = if @from_pack { :source_pack } else { :original }
  var files: List<(Role, Path)> = [(role, @file.path())]
  if @apply is some(file) { files.push((:target, file.path())) }
  if @pack is some(file) { files.push((:new_pack, file.path())) }
  files
}

// Fails if the report would be printed into one of the files.
fn Options.check_stdout(self) {
  for (role, path) in @named_files() {
    if is_stdout(path) {
      fail error.other("standard output is the {role.noun}, which the report would {role.harm}")
    }
  }
}

// An output that the limits don't let the program look at isn't a file on its command line.
fn is_stdout(path: Path) -> Bool {
  io.is_same_file("/dev/stdout", path) catch io.Error { reason: :denied, .. } { false }
}

// Whether a message would be printed into one of the files. It can't damage a terminal, where the
// user still needs to be told why /dev/stdin or /dev/stdout is refused.
fn Options.names_stderr(self) -> Bool {
  @named_files().any(((_, path)) => is_stderr(path)) and not Terminal.is_terminal(:error)
}

// A path that can't be looked at is reported when it's opened, since until all of them have been
// looked at, there's nowhere safe to say so.
fn is_stderr(path: Path) -> Bool {
  io.is_same_file("/dev/stderr", path) catch _ { false }
}

fn run_on_original(options: Options, source: io.File) {
  // What's printed is the map and the plan for these options.
  claim before report.print_map(mapped, filler) {
    options.asks_for(mapped) and filler.value == (options.filler?.value else 0)
  }

  claim before report.print_plan<Survey>(planned) { options.asks_for(planned) }

  // No file is changed without --apply or --pack, and a success has made the copy or the pack.
  claim never uses files except [files.read, survey_and_apply, survey_and_pack]
  claim if options.pack is none { survey_and_pack never called }
  claim if succeeds and options.pack is not none { survey_and_pack returned _ }
  claim if options.apply is none { survey_and_apply never called }
  claim if succeeds and options.apply is not none { survey_and_apply returned _ }

  survey = if options.pack is some(file) {
    survey_and_pack(options, source, file.path())
  } else if options.apply is some(file) {
    survey_and_apply(options, Source.watch(source, :original), file.path())
  } else {
    source.fail_if_changed(() => options.survey(source))
  }

  // Printing comes last, so that a reader that goes away can't stop a copy halfway.
  report.print_map(survey, Byte { value: options.filler_byte() })
  report.print("\n")
  report.print_plan(survey)
  if options.apply is not none { report.print("# Applied\n") }
  if options.pack is not none { report.print("# Packed\n") }
}

fn run_on_pack(options: Options, source: io.File) {
  // No file is made or changed without --apply, nor until the whole pack has been checked.
  claim never uses files except [files.read, apply_pack]
  claim before apply_pack(_, from, applied, path) {
    options.apply is some(file)
      and path == file.path()
      and from.file.name == source.name
      and any Pack.read(checked, _) returned pack {
        checked.name == source.name and identical(pack, applied)
      }
  }

  claim if succeeds and options.apply is not none { apply_pack returned _ }

  watched = Source.watch(source, :pack)
  pack = Pack.read(source)
  watched.check_unchanged()
  if options.apply is some(file) { apply_pack(options, watched, pack, file.path()) }

  report.print_header(pack.header)
  report.print("\n")
  report.print_plan(pack)
  if options.apply is not none { report.print("# Applied\n") }
}

fn run(options: Options) {
  claim never uses files except [files.read, run_on_original, run_on_pack]
  claim before run_on_original(given, _) { identical(given, options) and not options.from_pack }
  claim before run_on_pack(given, _) { identical(given, options) and options.from_pack }
  claim if succeeds { run_on_original returned _ or run_on_pack returned _ }

  // No file gets its name until a whole copy, or a whole pack, has been written.
  claim before Disk.publish(_, _, _) { copying.apply returned _ or packing.write returned _ }

  options.check_stdout()
  source = file_details.open_regular_file(options.file.path())
  if options.from_pack { run_on_pack(options, source) } else { run_on_original(options, source) }
}

fn main() -> u8 {
  // Once the files are known, nothing is done or reported if one of them is standard error.
  claim before run(given) {
    any Options.names_stderr(checked) returned false { identical(checked, given) }
  }

  claim before io.report(_, _) { Options.names_stderr returned false or cli.report called }

  options = cli.read<Options>("blankmap") catch e { return cli.report(e) }
  if options.names_stderr() { return 1 }
  run(options) catch e { return io.report(1, "blankmap: {e}") }
  0
}
