// These tests run the real main on a simulated machine.
import server/scenarios { CommandResult, run_command, start_command, write_file }

const sample = "..ab.........c..d....."

// Runs a test's commands on a machine whose file "in" holds the sample.
fn with_tool(scene: fn()) {
  scenarios.run(main, autostart: false, files: [("in", sample)], scene)
}

fn failure(message: Str) -> CommandResult {
  CommandResult { exit_code: 1, stderr: "blankmap: {message}\n" }
}

test "it prints a map" with scenarios {
  expected = """
    # Map of 22 bytes, with runs of 0x2e of at least 4 bytes
    #       start    end  bytes
    data        0      4      4
    filler      4     13      9
    data       13     17      4
    filler     17     22      5
    # 2 runs, 14 bytes

    """

  with_tool(() => {
    expect run_command("in -f 0x2e -m 4") == CommandResult { stdout: expected }
  })
}

test "an empty file has no rows" with scenarios {
  expected = """
    # Map of 0 bytes, with runs of 0x00 of at least 4,096 bytes
    #       start    end  bytes
    # 0 runs, 0 bytes

    """

  with_tool(() => {
    write_file("empty", "")
    expect run_command("empty") == CommandResult { stdout: expected }
  })
}

test "a file that can't be read exits with 1" with scenarios {
  with_tool(() => {
    expect run_command("x") == failure(`"./x": no such file or folder`)
    expect run_command(".") == failure(`".": it's a folder`)
  })
}

test "a bad option exits with 2" with scenarios {
  with_tool(() => {
    option = each("--filler=256", "--min-run=0")
    outcome = run_command("in {option}")
    expect outcome.exit_code == 2 and outcome.stdout == ""
    expect outcome.stderr.contains(option.cut('=').0)
  })
}

test "a reader that goes away ends the tool with 141" with scenarios {
  with_tool(() => {
    process = start_command("in")
    process.close_output()
    expect process.wait_for_exit(1m) == 141
  })
}
