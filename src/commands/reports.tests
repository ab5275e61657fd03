// The map and the plan that are printed, and how they compare with the slow models.
import server/scenarios {
  CommandResult, read_file, read_file_bytes, run_command, start_command, write_file,
}
import /src/main { apply_image, image, rows, with_image }
import /src/model { Stretches, file_of, lowest_cost, pack_of, plain_runs }

test "it prints a map and a plan" with scenarios {
  expected = """
    # Map of 22 bytes, with runs of 0x2e of at least 4 bytes
    #       start    end  bytes
    data        0      4      4
    filler      4     13      9
    data       13     17      4
    filler     17     22      5
    # 2 runs, 14 bytes

    # Plan for blocks of 4 bytes, at 5 per write and 1 per byte
    #       start    end  bytes
    write       0      4      4
    write      12     17      5
    # 2 writes, 9 bytes, cost 19 (the whole file would cost 27)

    """

  with_image(() => {
    write_file("small.img", "..ab.........c..d.....")
    expect run_command("small.img -f 0x2e -m 4 -b 4 -w 5") == CommandResult { stdout: expected }
  })
}

test "an empty file has no rows, and its copy is empty" with scenarios {
  expected = """
    # Map of 0 bytes, with runs of 0x00 of at least 4096 bytes
    #       start    end  bytes
    # 0 runs, 0 bytes

    # Plan for blocks of 4096 bytes, at 16384 per write and 1 per byte
    #       start    end  bytes
    # 0 writes, 0 bytes, cost 0 (the whole file would cost 0)

    """

  with_image(() => {
    write_file("empty", "")
    expect run_command("empty") == CommandResult { stdout: expected }
    expect run_command("empty --apply new.img --create")
      == CommandResult { stdout: "{expected}# Applied\n" }
    expect read_file("new.img") == ""
  })
}

test "a gap whose saving only ties with a write's cost is written through" with scenarios {
  expected = """
    # Map of 12 bytes, with runs of 0x2e of at least 4 bytes
    #       start    end  bytes
    data        0      1      1
    filler      1      5      4
    data        5      6      1
    filler      6     11      5
    data       11     12      1
    # 2 runs, 9 bytes

    # Plan for blocks of 1 byte, at 4 per write and 1 per byte
    #       start    end  bytes
    write       0      6      6
    write      11     12      1
    # 2 writes, 7 bytes, cost 15 (the whole file would cost 16)

    """

  with_image(() => {
    write_file("tie.img", "a....b.....c")
    expect run_command("tie.img -f 0x2e -m 4 -b 1 -w 4") == CommandResult { stdout: expected }
  })
}

test "if bytes are free, the plan is one write from end to end" with scenarios {
  expected = """
    # Map of 16 bytes, with runs of 0x2e of at least 3 bytes
    #       start    end  bytes
    data        0      3      3
    filler      3     12      9
    data       12     13      1
    filler     13     16      3
    # 2 runs, 12 bytes

    # Plan for blocks of 4 bytes, at 3 per write and 0 per byte
    #       start    end  bytes
    write       0     16     16
    # 1 write, 16 bytes, cost 3 (the whole file would cost 3)

    """

  with_image(() => {
    write_file("free.img", "..a.........b...")
    options = "--filler 46 --min-run 3 --block-size 4 --write-cost 3 --byte-cost 0"
    expect run_command("free.img {options}") == CommandResult { stdout: expected }
  })
}

type Small = Int where 0 <= it <= 40

test "the output agrees with a plain scan and the lowest cost, and the copy is exact" (
  stretches: Stretches,
  filler: u8,
  min_run: Small,
  block_size: Small,
  write_cost: u8,
  byte_cost: Small,
  whole_blocks: Bool,
) with scenarios {
  bytes = file_of(stretches, filler)
  var options = "-f {filler} -m {min_run + 1} -b {block_size + 1} -w {write_cost} -c {byte_cost}"
  if whole_blocks { options.add(" --whole-blocks") }
  with_image(() => {
    write_file("in", bytes)
    outcome = run_command("in {options}")
    expect outcome.exit_code == 0
    expect rows(outcome.stdout, ["filler"])
      == plain_runs(bytes, filler).filter(((start, end)) => end - start > min_run)

    var mapped = 0
    for (start, end) in rows(outcome.stdout, ["data", "filler"]) {
      expect start == mapped
      mapped = end
    }

    expect mapped == bytes.size

    var followed = List.filled(bytes.size, filler), cost = 0
    for (start, end) in rows(outcome.stdout, ["write"]) {
      expect start % (block_size + 1) == 0
      if whole_blocks { expect end % (block_size + 1) == 0 or end == bytes.size }
      followed[start..end].copy_from(bytes[start..end])
      cost += write_cost + (end - start) * byte_cost
    }

    expect followed == bytes
    expect cost == lowest_cost(bytes, filler, block_size + 1, write_cost, byte_cost, whole_blocks)
    expect outcome.stdout.contains(" cost {cost} (")

    write_file("out", List.filled(bytes.size, filler))
    expect run_command("in {options} --apply out")
      == CommandResult { stdout: "{outcome.stdout}# Applied\n" }
    expect read_file_bytes("out") == bytes and read_file_bytes("in") == bytes

    expect run_command("in {options} --pack pack")
      == CommandResult { stdout: "{outcome.stdout}# Packed\n" }
    settings = "{filler} {block_size + 1} {write_cost} {byte_cost}"
    expect read_file_bytes("pack") == pack_of(bytes, settings, rows(outcome.stdout, ["write"]))

    size = if bytes.size == 1 { "1 byte" } else { "{bytes.size} bytes" }
    heading = "# Pack for {size}, with filler 0x{filler.hex(2)}"
    plan = outcome.stdout.cut_text("\n\n").1 else panic("an empty line follows the map")
    expect run_command("pack --from-pack") == CommandResult { stdout: "{heading}\n\n{plan}" }

    write_file("out", List.filled(bytes.size, filler))
    expect run_command("pack --from-pack --apply out")
      == CommandResult { stdout: "{heading}\n\n{plan}# Applied\n" }
    expect read_file_bytes("out") == bytes

    expect run_command("pack --from-pack --apply unpacked --create").exit_code == 0
    expect run_command("in {options} --apply made --create").exit_code == 0
    expect read_file_bytes("unpacked") == bytes and read_file_bytes("made") == bytes
  })
}

test "a reader that goes away ends the tool with 141, after the copy is made" with scenarios {
  with_image(() => {
    process = start_command(apply_image)
    process.close_output()
    expect process.wait_for_exit(1m) == 141
    expect read_file("blank.img") == image
  })
}
