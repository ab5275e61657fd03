// The command line, the order of the work, and the exit codes.
import cli
import file_details
import io
import ./arguments { Byte, ByteCount }
import ./report
import ./runs

// Maps the long runs of filler in a file.
data Options {
  file: cli.File,
  filler: Byte = Byte { value: 0 },                // the byte that blank regions hold
  min_run: ByteCount = ByteCount { value: 4096 },  // the shortest run that the map shows
}

Options is cli.Cli {
  file as "FILE", filler as "-f --filler BYTE", min_run as "-m --min-run SIZE"
}

fn run(options: Options) {
  source = file_details.open_regular_file(options.file.path())
  min_run = options.min_run.value
  (size, found) = source.fail_if_changed(() => {
    size = source.size()
    (
      size,
      runs.read_runs(source, size, options.filler.value, min_run, run => run.size() >= min_run),
    )
  })

  io.with_stdout(add => report.print_map(add, found, size, options.filler, min_run))
}

fn main() -> u8 {
  options = cli.read<Options>("blankmap") catch e { return cli.report(e) }
  run(options) catch e { return io.report(1, "blankmap: {e}") }
  0
}
