// What the tests in commands/ share. They run the real main on a simulated machine.
import sim
import server/scenarios { CommandResult, main_host, read_file, run_command }

pub const image =
  "boot......index............................end 0\nlog..............xy............"

pub const blank = ".".repeat(80)
pub const older_pack = "an older pack\n"
pub const apply_image = "disk.img -f 46 -m 8 -b 8 -w 6 --apply blank.img"
pub const apply_pack = "good.pack --from-pack --apply copy.img"
pub const pack_image = "disk.img -f 46 -m 8 -b 8 -w 6 --pack disk.pack"
pub const image_pack = """
  blankmap-pack 1 80 46 8 6 1
  0 15
  boot......index
  40 52
  ...end 0
  log
  64 68
  ..xy
  end cc5d4125

  """

pub const image_map = """
  # Map of 80 bytes, with runs of 0x2e of at least 8 bytes
  #       start    end  bytes
  data        0     15     15
  filler     15     43     28
  data       43     52      9
  filler     52     66     14
  data       66     68      2
  filler     68     80     12
  # 3 runs, 54 bytes

  """

pub const image_heading = "# Pack for 80 bytes, with filler 0x2e\n\n"
pub const image_plan = """
  # Plan for blocks of 8 bytes, at 6 per write and 1 per byte
  #       start    end  bytes
  write       0     15     15
  write      40     52     12
  write      64     68      4
  # 3 writes, 31 bytes, cost 49 (the whole file would cost 86)

  """

// Runs a test's commands on a machine that has the image, a target that's prefilled for it, its
// pack, and an older pack to replace.
pub fn with_image(scene: fn()) {
  files: List<(Str, [u8])> = [
    ("disk.img", image),
    ("blank.img", blank),
    ("good.pack", image_pack),
    ("disk.pack", older_pack),
  ]
  scenarios.run(main, autostart: false, files: files, scene)
}

// Makes copy.img from the pack, or from the image.
pub fn each_creation() -> Text {
  "{each("good.pack --from-pack", "disk.img -f 46 -b 8 -w 6")} --apply copy.img --create"
}

pub fn failure(message: Str) -> CommandResult {
  CommandResult { exit_code: 1, stderr: "blankmap: {message}\n" }
}

// Returns the start and end of each row that begins with one of `kinds`.
pub fn rows(output: Str, kinds: [Str]) -> List<(Int, Int)> {
  var found = List<(Int, Int)>()
  for line in output.lines() {
    words = line.words().list()
    if words.is_empty() or not kinds.has(words[0]) { continue }
    [start, end, size] = words[1..].map(
      word => word.to_int() else panic("a row has numbers")
    ) else {
      panic("a row has three numbers")
    }

    expect size == end - start and size > 0
    found.push((start, end))
  }

  found
}

pub fn file_names(folder: Path = ".") -> List<Text> {
  main_host().run_function(() => io.list_names(folder))
}

// Returns the name and the contents of each file, in a folder that has nothing else.
pub fn all_files() -> List<(Text, Text?)> { file_names().map(name => (name, read_file(name))) }

// No command in these tests makes this many file operations.
const too_many_operations = 60

// Has the test run once for each of the command's file operations, and calls `meanwhile` with the
// process just before that one. In the test's last runs it's never called, and its result is none.
pub fn run_with_each_pause<T>(
  command: Str,
  meanwhile: concurrent fn(Int) -> T,
) -> (CommandResult, T?) {
  operation = each(1..=too_many_operations)
  results = sim.pause_at_file_operation(operation, 1m, () => run_command(command), meanwhile)
  if operation == too_many_operations { expect results.1 is none }  // So none was left out.
  results
}
