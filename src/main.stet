// The command line, the order of the work, and the exit codes.
//
// A plan comes of an original (survey.stet) or a pack (pack_reading.stet). It may be carried out
// (applying.stet) or saved (pack_saving.stet), and is then printed (report.stet). planned.stet says
// how the work is divided into parts, batches, stages and loads.
import cli
import error
import file_details
import grants
import io
import system { Disk }
import unix { Terminal }
import ./applying { Request, Target }
import ./arguments { Byte, ByteCount }
import ./copying
import ./drafts
import ./pack_reading { Pack }
import ./pack_saving { NewPack }
import ./plan { Cost, Device }
import ./report
import ./source { Source }
import ./span { Positive }
import ./survey { Survey }

// Maps the long runs of filler in a file, and plans the cheapest writes that reproduce the rest.
data Options {
  file: cli.File,
  filler: Byte?,  // the byte that blank regions hold (0x00 by default)
  min_run: ByteCount?,  // the shortest run that the map shows (4096 by default)
  block_size: ByteCount?,  // every write starts at a multiple of this (4096 by default)
  whole_blocks: Bool,  // end every write on a block boundary too, or at the end of the file
  write_cost: Cost?,  // what each write costs, in any unit (16384 by default)
  byte_cost: Cost?,  // what each byte written costs, in the same unit (1 by default)
  apply: cli.File?,  // carry out the plan on this prefilled file, which has to be the same size
  trust_target: Bool,  // don't read the target's gaps to check that it's prefilled
  create: Bool,  // if the target is missing, make it and fill it with the filler
  pack: cli.File?,  // save the plan and its data in this file
  from_pack: Bool,  // FILE is a pack: check it, and take its plan
}
  where apply is not none or not trust_target, "--trust-target needs --apply",
    apply is not none or not create, "--create needs --apply",
    pack is none or apply is none, "--pack can't be used with --apply",
    pack is none or not from_pack, "--pack can't be used with --from-pack",
    not from_pack
      or (filler is none
        and min_run is none
        and block_size is none
        and write_cost is none
        and byte_cost is none),
    "--from-pack can't be used with -f, -m, -b, -w or -c, since a pack has its own plan",
    not from_pack or not whole_blocks,
    "--from-pack can't be used with --whole-blocks, since a pack has its own plan"

Options is cli.Cli {
  file as "FILE",
  filler as "-f --filler BYTE",
  min_run as "-m --min-run SIZE",
  block_size as "-b --block-size SIZE",
  write_cost as "-w --write-cost COST",
  byte_cost as "-c --byte-cost COST",
  apply as "--apply TARGET",
  pack as "--pack PACK"
}

// The defaults aren't in Options, since --from-pack has to know whether an option was given.
fn Options.filler_byte(self) -> u8 { @filler?.value else 0 }

fn Options.shortest_run(self) -> Positive { @min_run?.value else 4096 }

fn Options.device(self) -> Device {
  Device {
    block_size: @block_size?.value else 4096,
    write_cost: @write_cost else 16_384,
    byte_cost: @byte_cost else 1,
    whole_blocks: @whole_blocks,
  }
}

spec fn Options.asks_for(self, survey: Survey) -> Bool {
  survey.is_right(@filler?.value else 0)
    and survey.min_run == (@min_run?.value else 4096)
    and survey.device.block_size == (@block_size?.value else 4096)
    and survey.device.write_cost == (@write_cost else 16_384)
    and survey.device.byte_cost == (@byte_cost else 1)
    and survey.device.whole_blocks == @whole_blocks
}

fn Options.survey(self, file: io.File) -> Survey {
  Survey.read(file, grants.readable(@file.path()), @filler_byte(), @shortest_run(), @device())
}

fn Options.request(self, path: Path, size: Size, filler: u8) -> Request {
  Request { path, size, filler, may_create: @create, is_trusted: @trust_target }
}

fn survey_and_apply(options: Options, file: io.File, target_path: Path) -> Survey {
  // The target is one for this original's size and this filler.
  claim never uses files except [files.read, Target.open, Target.make_copy, drafts.discard]
  claim before Target.open(request, from) {
    from.file.name == file.name
      and request.filler == options.filler_byte()
      and any io.File.size(sized) returned size { sized.name == file.name and size == request.size }
  }

  // The plan that's carried out is the one that's returned, and so printed.
  claim if succeeds {
    any Target.make_copy<Survey>(_, applied) returned _ { identical(applied, result) }
  }

  claim if succeeds { options.asks_for(result) }

  source = Source.watch(file, :original)
  target = Target.open(options.request(target_path, file.size(), options.filler_byte()), source)
  survey = options.survey(file)
  target.make_copy(survey)
  survey
}

fn survey_and_pack(options: Options, file: io.File, pack_path: Path) -> Survey {
  // The only file that's written is this original's pack, for this filler.
  claim never uses files except [files.read, NewPack.open, NewPack.save, drafts.discard]
  claim before NewPack.open(path, from) { path == pack_path and from.name == file.name }
  claim before NewPack.save(pack, _, filler) {
    filler == options.filler_byte() and any NewPack.open returned opened { identical(opened, pack) }
  }

  // The plan that's saved is the one that's returned, and so printed.
  claim if succeeds {
    any NewPack.save(_, saved, _) returned _ { identical(saved, result) }
  }

  claim if succeeds { options.asks_for(result) }

  pack = NewPack.open(pack_path, file)
  survey = options.survey(file)
  pack.save(survey, options.filler_byte())
  survey
}

// What a file on the command line is to the run, and what a report that's printed into it would do.
table Role    | noun: Literal | harm: Literal {
  original    | "original"    | "change"
  source_pack | "pack"        | "change"
  target      | "target"      | "spoil"
  new_pack    | "pack"        | "spoil"
}

fn Options.named_files(self) -> List<(Role, Path)> {
  role: Role = if @from_pack { :source_pack } else { :original }
  var files: List<(Role, Path)> = [(role, @file.path())]
  if @apply is some(file) { files.push((:target, file.path())) }
  if @pack is some(file) { files.push((:new_pack, file.path())) }
  files
}

// Fails if the report would be printed into one of the files.
fn Options.check_stdout(self) {
  for (role, path) in @named_files() {
    if is_stdout(path) {
      fail error.other("standard output is the {role.noun}, which the report would {role.harm}")
    }
  }
}

// An output that the limits don't let the program look at isn't a file on its command line.
fn is_stdout(path: Path) -> Bool {
  io.is_same_file("/dev/stdout", path) catch io.Error { reason: :denied, .. } { false }
}

// Whether a message would be printed into one of the files. It can't damage a terminal, where the
// user still needs to be told why /dev/stdin or /dev/stdout is refused.
fn Options.names_stderr(self) -> Bool {
  @named_files().any(((_, path)) => is_stderr(path)) and not Terminal.is_terminal(:error)
}

// A path that can't be looked at is reported when it's opened, since until all of them have been
// looked at, there's nowhere safe to say so.
fn is_stderr(path: Path) -> Bool {
  io.is_same_file("/dev/stderr", path) catch _ { false }
}

fn run_on_original(options: Options, file: io.File) {
  // What's printed is the map and the plan for these options.
  claim before report.print_map(mapped, filler) {
    options.asks_for(mapped) and filler.value == (options.filler?.value else 0)
  }

  claim before report.print_plan<Survey>(planned) { options.asks_for(planned) }

  // No file is changed without --apply or --pack, and a success has made the copy or the pack.
  claim never uses files except [files.read, survey_and_apply, survey_and_pack]
  claim if options.pack is none { survey_and_pack never called }
  claim if succeeds and options.pack is not none { survey_and_pack returned _ }
  claim if options.apply is none { survey_and_apply never called }
  claim if succeeds and options.apply is not none { survey_and_apply returned _ }

  survey = if options.pack is some(pack) {
    survey_and_pack(options, file, pack.path())
  } else if options.apply is some(target) {
    survey_and_apply(options, file, target.path())
  } else {
    file.fail_if_changed(() => options.survey(file))
  }

  // Printing comes last, so that a reader that goes away can't stop a copy halfway.
  report.print_map(survey, Byte { value: options.filler_byte() })
  report.print("\n")
  report.print_plan(survey)
  if options.apply is not none { report.print("# Applied\n") }
  if options.pack is not none { report.print("# Packed\n") }
}

fn run_on_pack(options: Options, file: io.File) {
  // No target is made or written until the whole pack has been checked. It's one for the size and
  // the filler in that pack, and gets its plan.
  claim never uses files except [files.read, Target.open, Target.make_copy, drafts.discard]
  claim before Target.open(request, from) {
    from.file.name == file.name
      and any Pack.read(checked, _) returned pack {
        checked.name == file.name
          and request.size == pack.header.file_size
          and request.filler == pack.header.filler
      }
  }

  claim before Target.make_copy<Pack>(_, applied) {
    any Pack.read returned pack { identical(pack, applied) }
  }

  claim Pack.read.calls.size <= 1
  claim if succeeds and options.apply is not none { Target.make_copy<Pack> returned _ }

  source = Source.watch(file, :pack)
  pack = Pack.read(file)
  source.check_unchanged()
  if options.apply is some(target) {
    request = options.request(target.path(), pack.header.file_size, pack.header.filler)
    Target.open(request, source).make_copy(pack)
  }

  report.print_header(pack.header)
  report.print("\n")
  report.print_plan(pack)
  if options.apply is not none { report.print("# Applied\n") }
}

fn run(options: Options) {
  claim never uses files except [files.read, run_on_original, run_on_pack]
  claim before run_on_original(given, _) { identical(given, options) and not options.from_pack }
  claim before run_on_pack(given, _) { identical(given, options) and options.from_pack }
  claim if succeeds { run_on_original returned _ or run_on_pack returned _ }

  // The only target that's opened is the one that --apply names, with these options. Only one that
  // was accepted or made is written, so a target that's refused is left as it was.
  claim before Target.open(request, _) {
    options.apply is some(named)
      and request.path == named.path()
      and request.may_create == options.create
      and request.is_trusted == options.trust_target
  }

  claim before Target.make_copy(target, _) {
    any Target.open returned opened { identical(opened, target) }
  }

  // No file gets its name until a whole copy, or a whole pack, has been written.
  claim before Disk.publish(_, _, _) { copying.apply returned _ or pack_saving.write returned _ }

  options.check_stdout()
  file = file_details.open_regular_file(options.file.path())
  if options.from_pack { run_on_pack(options, file) } else { run_on_original(options, file) }
}

fn main() -> u8 {
  // Once the files are known, nothing is done or reported if one of them is standard error.
  claim before run(given) {
    any Options.names_stderr(checked) returned false { identical(checked, given) }
  }

  claim before io.report(_, _) { Options.names_stderr returned false or cli.report called }

  options = cli.read<Options>("blankmap") catch e { return cli.report(e) }
  if options.names_stderr() { return 1 }
  run(options) catch e { return io.report(1, "blankmap: {e}") }
  0
}
