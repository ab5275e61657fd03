// What --whole-blocks changes in a plan, a pack and a target.
import server/scenarios { CommandResult, read_file, run_command, write_file }
import /src/main { failure, image, image_heading, image_map, rows, with_image }

const whole_image = "disk.img -f 46 -m 8 -b 8 -w 6 --whole-blocks"
const whole_pack = """
  blankmap-pack 1 80 46 8 6 1
  0 16
  boot......index.
  40 56
  ...end 0
  log....
  64 72
  ..xy....
  end ac0d7668

  """

const whole_plan = """
  # Plan for blocks of 8 bytes, at 6 per write and 1 per byte
  #       start    end  bytes
  write       0     16     16
  write      40     56     16
  write      64     72      8
  # 3 writes, 40 bytes, cost 58 (the whole file would cost 86)

  """

test "with whole blocks, the plan has the added bytes and the map is as it was" with scenarios {
  with_image(() => {
    expect run_command(whole_image) == CommandResult { stdout: "{image_map}\n{whole_plan}" }
  })
}

test "with whole blocks, a gap that no longer pays is written through" with scenarios {
  with_image(() => {
    // The gap from 52 to 64 saves 12, but from 56 it only saves what the next write would cost.
    expect rows(run_command("disk.img -f 46 -b 8 -w 8").stdout, ["write"])
      == [(0, 15), (40, 52), (64, 68)]
    expect rows(run_command("disk.img -f 46 -b 8 -w 8 --whole-blocks").stdout, ["write"])
      == [(0, 16), (40, 72)]
  })
}

test "with whole blocks, the last write stops at the end of the file" with scenarios {
  short = "fullblok........................x...............................cd..."
  expected = """
    # Map of 69 bytes, with runs of 0x2e of at least 4 bytes
    #       start    end  bytes
    data        0      8      8
    filler      8     32     24
    data       32     33      1
    filler     33     64     31
    data       64     69      5
    # 2 runs, 55 bytes

    # Plan for blocks of 8 bytes, at 10 per write and 2 per byte
    #       start    end  bytes
    write       0      8      8
    write      32     40      8
    write      64     69      5
    # 3 writes, 21 bytes, cost 72 (the whole file would cost 148)
    # Applied

    """

  with_image(() => {
    write_file("short.img", short)
    expect run_command(
      "short.img -f 46 -m 4 -b 8 -w 10 -c 2 --whole-blocks --apply new.img --create"
    ) == CommandResult { stdout: expected }
    expect read_file("new.img") == short
  })
}

test "a pack of whole blocks has the usual form, and is restored without the option"
    with scenarios {
  with_image(() => {
    expect run_command("{whole_image} --pack disk.pack")
      == CommandResult { stdout: "{image_map}\n{whole_plan}# Packed\n" }
    expect read_file("disk.pack") == whole_pack
    expect run_command("disk.pack --from-pack --apply copy.img --create")
      == CommandResult { stdout: "{image_heading}{whole_plan}# Applied\n" }
    expect read_file("copy.img") == image

    refused = run_command("disk.pack --from-pack --whole-blocks")
    expect refused.exit_code == 2 and refused.stdout == ""
    expect refused.stderr.contains("--from-pack can't be used with --whole-blocks")
  })
}

test "a target needn't hold filler in the added bytes, but has to just after them" with scenarios {
  with_image(() => {
    write_file("used.img", "{".".repeat(15)}?{".".repeat(39)}?{".".repeat(15)}?{".".repeat(8)}")
    expect run_command("{whole_image} --apply used.img")
      == CommandResult { stdout: "{image_map}\n{whole_plan}# Applied\n" }
    expect read_file("used.img") == image

    used = "{".".repeat(72)}?{".".repeat(7)}"
    write_file("used.img", used)
    expect run_command("{whole_image} --apply used.img")
      == failure("the target isn't prefilled: offset 72 doesn't hold the filler")
    expect read_file("used.img") == used
  })
}
