// Checking and restoring a pack with --from-pack.
import server/scenarios { CommandResult, read_file, run_command, write_file }
import /src/main {
  apply_pack, blank, failure, file_names, image, image_heading, image_pack, image_plan, pack_image,
  with_image,
}

test "a pack's plan is printed" with scenarios {
  with_image(() => {
    expect run_command("good.pack --from-pack")
      == CommandResult { stdout: "{image_heading}{image_plan}" }
  })
}

test "a pack is restored with one command, and the copy can be mapped" with scenarios {
  expected = """
    # Map of 80 bytes, with runs of 0x2e of at least 1 byte
    #       start    end  bytes
    data        0      4      4
    filler      4     10      6
    data       10     15      5
    filler     15     43     28
    data       43     52      9
    filler     52     66     14
    data       66     68      2
    filler     68     80     12
    # 4 runs, 60 bytes

    # Plan for blocks of 1 byte, at 0 per write and 1 per byte
    #       start    end  bytes
    write       0      4      4
    write      10     15      5
    write      43     52      9
    write      66     68      2
    # 4 writes, 20 bytes, cost 20 (the whole file would cost 80)

    """

  with_image(() => {
    expect run_command(pack_image).exit_code == 0
    expect run_command("disk.pack --from-pack --apply copy.img --create")
      == CommandResult { stdout: "{image_heading}{image_plan}# Applied\n" }
    expect read_file("copy.img") == image
    expect run_command("copy.img -f 46 -m 1 -b 1 -w 0") == CommandResult { stdout: expected }
  })
}

test "a pack's plan is carried out as it is, though its writes touch and cost more" with scenarios {
  expected = """
    # Plan for blocks of 8 bytes, at 6 per write and 1 per byte
    #       start    end  bytes
    write       0      8      8
    write       8     15      7
    write      40     72     32
    # 3 writes, 47 bytes, cost 65 (the whole file would cost 86)
    # Applied

    """

  with_image(() => {
    writes = "0 8\nboot....\n8 15\n..index\n40 72\n...end 0\nlog..............xy....\n"
    write_file("other.pack", "blankmap-pack 1 80 46 8 6 1\n{writes}end fdcf95f0\n")
    write_file("half.img", "..????{".".repeat(50)}?{".".repeat(23)}")
    expect run_command("other.pack --from-pack --apply half.img")
      == CommandResult { stdout: "{image_heading}{expected}" }
    expect read_file("half.img") == image
  })
}

test "a pack with a write that's off a block boundary is damaged" with scenarios {
  with_image(() => {
    writes = "0 15\nboot......index\n43 52\nend 0\nlog\n64 68\n..xy\n"
    write_file("unaligned.pack", "blankmap-pack 1 80 46 8 6 1\n{writes}end a96eb396\n")
    problem = "a write is out of order, off a block boundary or past the original's end"
    expect run_command("unaligned.pack --from-pack") == failure("the pack is damaged: {problem}")
  })
}

test "a pack that's damaged at its very end is refused before any write" with scenarios {
  with_image(() => {
    write_file("copy.img", blank)
    write_file("good.pack", "{image_pack}\n")
    expect run_command(apply_pack) == failure("the pack is damaged: it goes on after its last line")
    expect read_file("copy.img") == blank
  })
}

test "a damaged pack makes no target" with scenarios {
  with_image(() => {
    write_file("changed.pack", image_pack.replace("index", "indeX"))
    names = file_names()
    expect run_command("changed.pack --from-pack --apply new.img --create")
      == failure("the pack is damaged: its last line doesn't have the right CRC")
    expect file_names() == names
  })
}
