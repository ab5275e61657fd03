// Command lines that are wrong, and a FILE that can't be read.
import server/scenarios { run_command }
import /src/main { failure, file_names, with_image }

test "a bad option exits with 2" with scenarios {
  with_image(() => {
    option = each(
      "--filler=256",
      "--min-run=0",
      "--block-size=0",
      "--write-cost=-1",
      "--byte-cost=x",
      "--trust-target",
    )
    outcome = run_command("disk.img {option}")
    expect outcome.exit_code == 2 and outcome.stdout == ""
    expect outcome.stderr.contains(option.cut('=').0)
  })
}

test "options that don't go together exit with 2, and make no file" with scenarios {
  with_image(() => {
    names = file_names()
    planning = each(
      "-f 0",
      "-m 4K",
      "-b 4K",
      "-w 16384",
      "-c 1",
      "--filler=46",
      "--min-run=8",
      "--block-size=8",
      "--write-cost=6",
      "--byte-cost=1",
      "--whole-blocks",
    )
    outcome = run_command(
      each(
        "disk.img --pack new.pack --apply new.img",
        "good.pack --from-pack --pack new.pack",
        "disk.img --create",
        "disk.img --create --pack new.pack",
        "good.pack --from-pack --create",
        "good.pack --from-pack {planning}",
      )
    )
    expect outcome.exit_code == 2 and outcome.stdout == "" and file_names() == names
  })
}

test "a file that can't be read exits with 1" with scenarios {
  with_image(() => {
    expect run_command("x") == failure(`"./x": no such file or folder`)
    expect run_command(".") == failure(`".": it's a folder`)
  })
}
