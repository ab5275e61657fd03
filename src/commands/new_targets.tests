// Making a target with --create.
import sim
import server/scenarios {
  check_all_or_nothing, check_concurrent, main_host, power_loss, read_file, run_command, write_file,
}
import /src/main { each_creation, file_names, image, image_pack, run_with_each_pause, with_image }

test "a target that doesn't fit on the disk leaves nothing" with scenarios {
  with_image(() => {
    names = file_names()
    main_host().edit_disk(disk => { disk.free_bytes = 79 })
    outcome = run_command(each_creation())
    expect outcome.exit_code == 1 and outcome.stdout == "" and file_names() == names
  })
}

test "whatever fails while a target is made, the same command finishes the job" with scenarios {
  command = "{each_creation()}{each("", " --trust-target")}"
  with_image(() => {
    names = (file_names() + ["copy.img"]).sorted()
    outcome = simulate(() => run_command(command))
    if outcome.exit_code != 0 { expect run_command(command).exit_code == 0 }
    power_loss()
    expect read_file("copy.img") == image and file_names() == names
    expect read_file("good.pack") == image_pack and read_file("disk.img") == image
  })
}

test "a new target is absent or complete, whenever the run stops" with scenarios {
  command = each_creation()
  with_image(() => check_all_or_nothing(command))
}

test "a restore that's interrupted leaves no target that only looks finished" with scenarios {
  with_image(() => {
    _ = run_with_each_pause(
      "good.pack --from-pack --apply copy.img --create",
      caller => sim.kill(caller),
    )

    expect read_file("copy.img") is none or read_file("copy.img") == image
  })
}

test "two runs that make one target act as if one ran after the other" with scenarios {
  with_image(() => {
    // These have the image's writes with other data, data in its gaps, and another size.
    write_file("other.img", each(image.upper_ascii(), "{".".repeat(79)}!", "short"))
    check_concurrent(each_creation(), "other.img -f 46 -b 8 -w 6 --apply copy.img --create")
  })
}
