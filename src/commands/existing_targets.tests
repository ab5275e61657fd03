// Copying to a target that exists: which ones are refused, and what a success means.
import io
import server/scenarios {
  CommandResult, check_concurrent, main_host, power_loss, read_file, run_command, write_file,
}
import /src/main {
  all_files, apply_image, apply_pack, blank, each_creation, failure, file_names, image, image_pack,
  with_image,
}

test "a target that's missing, the wrong size or the original is refused" with scenarios {
  with_image(() => {
    before = all_files()
    expect run_command("disk.img --apply x") == failure(`"x": no such file or folder`)
    expect run_command("disk.img --apply {each("disk.img", "./disk.img")}")
      == failure("the target is the original itself")
    expect all_files() == before

    wrong = ".".repeat(each(79, 81))
    write_file("blank.img", wrong)
    expect run_command("{apply_image}{each("", " --create")}")
      == failure("the target has {wrong.size} bytes, but the original has 80")
    expect read_file("blank.img") == wrong and file_names() == before.map(file => file.0)
  })
}

test "a target that isn't prefilled is refused, unless it's trusted" with scenarios {
  with_image(() => {
    used = "{".".repeat(79)}!"
    write_file("blank.img", used)
    expect run_command(apply_image)
      == failure("the target isn't prefilled: offset 79 doesn't hold the filler")
    expect read_file("blank.img") == used

    expect run_command("{apply_image} --trust-target").exit_code == 0
    expect read_file("blank.img") == "{image.first_bytes(79)}!"
  })
}

test "a trusted target keeps a stray byte, which then shows in its map" with scenarios {
  expected = """
    # Map of 22 bytes, with runs of 0x2e of at least 4 bytes
    #       start    end  bytes
    data        0      4      4
    filler      4     13      9
    data       13     17      4
    filler     17     21      4
    data       21     22      1
    # 2 runs, 13 bytes

    # Plan for blocks of 4 bytes, at 5 per write and 1 per byte
    #       start    end  bytes
    write       0      4      4
    write      12     22     10
    # 2 writes, 14 bytes, cost 24 (the whole file would cost 27)

    """

  with_image(() => {
    write_file("small.img", "..ab.........c..d.....")
    write_file("used.img", ".....................!")
    options = "-f 46 -m 4 -b 4 -w 5"
    report = run_command("small.img {options}").stdout
    expect run_command("small.img {options} --apply used.img --trust-target")
      == CommandResult { stdout: "{report}# Applied\n" }
    expect read_file("used.img") == "..ab.........c..d....!"
    expect run_command("used.img {options}") == CommandResult { stdout: expected }
  })
}

test "a pack's target is refused as an original's is, and can't be the pack" with scenarios {
  with_image(() => {
    expect run_command(apply_pack) == failure(`"copy.img": no such file or folder`)
    expect read_file("copy.img") is none
    expect run_command("good.pack --from-pack --apply ./good.pack")
      == failure("the target is the pack itself")
    expect read_file("good.pack") == image_pack

    wrong = ".".repeat(each(79, 81, image_pack.size))
    write_file("copy.img", wrong)
    expect run_command(apply_pack)
      == failure("the target has {wrong.size} bytes, but the original has 80")
    expect read_file("copy.img") == wrong

    used = "{".".repeat(79)}!"
    write_file("copy.img", used)
    expect run_command(apply_pack)
      == failure("the target isn't prefilled: offset 79 doesn't hold the filler")
    expect read_file("copy.img") == used
    expect run_command("{apply_pack} --trust-target").exit_code == 0
    expect read_file("copy.img") == "{image.first_bytes(79)}!"
  })
}

test "a target that exists is never resized or refilled" with scenarios {
  with_image(() => {
    (contents, message) = each(
      (
        "{".".repeat(20)}!{".".repeat(59)}",
        "the target isn't prefilled: offset 20 doesn't hold the filler",
      ),
      ("", "the target has 0 bytes, but the original has 80"),
    )
    write_file("copy.img", contents)
    expect run_command(each_creation()) == failure(message)
    expect read_file("copy.img") == contents
  })
}

test "whatever fails, a success is on disk, and running it again finishes the copy" with scenarios {
  with_image(() => {
    outcome = simulate(() => run_command(apply_image))
    if outcome.exit_code != 0 { expect run_command(apply_image).exit_code == 0 }
    power_loss()
    expect read_file("blank.img") == image and read_file("disk.img") == image
  })
}

test "a copy outlasts a power cut, though its target had only just been made" with scenarios {
  with_image(() => {
    main_host().run_function(() => {
      // Like truncate or dd, this syncs nothing.
      io.remove("blank.img")
      io.create_new("blank.img", replacing: none).add(blank)
    })

    expect run_command(apply_image).exit_code == 0
    main_host().edit_disk(disk => disk.restart(0))  // All that wasn't synced is lost.
    expect read_file("blank.img") == image
  })
}

test "two runs on one target act as if one ran after the other" with scenarios {
  with_image(() => {
    // The first has the image's writes with other data, and the second has data in its gaps.
    write_file("other", each(image.upper_ascii(), "{".".repeat(30)}X{".".repeat(49)}"))
    check_concurrent(apply_image, "other -f 46 -b 8 -w 6 --apply blank.img")
  })
}
