// Saving a pack with --pack.
import file_details
import io
import server/scenarios {
  CommandResult, check_all_or_nothing, check_concurrent, main_host, read_file, run_command,
}
import /src/main {
  failure, file_names, image, image_map, image_pack, image_plan, older_pack, pack_image, with_image,
}

test "a pack replaces an older file, and the map and the plan are printed as usual" with scenarios {
  with_image(() => {
    expect run_command(pack_image)
      == CommandResult { stdout: "{image_map}\n{image_plan}# Packed\n" }
    expect read_file("disk.pack") == image_pack and read_file("disk.img") == image
  })
}

test "a pack can't take the place of the original or a folder" with scenarios {
  with_image(() => {
    main_host().run_function(() => {
      file_details.make_symlink("disk.img", "soft")
      file_details.make_hard_link("disk.img", "hard")
      io.make_folders("folder")
    })

    expect run_command("disk.img --pack {each("disk.img", "./disk.img", "soft", "hard")}")
      == failure("the pack is the original itself")
    expect run_command("disk.img --pack folder") == failure(`"folder": it's a folder`)
    expect read_file("disk.img") == image
    expect main_host().run_function(() => io.is_same_file("disk.img", "hard"))
  })
}

test "a pack isn't made under a folder's name or a device's" with scenarios {
  with_image(() => {
    (names, path) = (file_names(), each("new/", "new/.", "disk.pack/", "/dev/sdx"))
    expect run_command("disk.img --pack {path}")
      == failure("\"{path}\": the path or the operation is invalid")
    expect file_names() == names and read_file("disk.pack") == older_pack
  })
}

test "a pack is saved whole or not at all, and running it again finishes it" with scenarios {
  with_image(() => check_all_or_nothing(pack_image))
}

test "a pack that doesn't fit on the disk leaves nothing, and prints nothing" with scenarios {
  with_image(() => {
    (names, room) = (file_names(), each(0, 40, image_pack.size - 1))
    main_host().edit_disk(disk => { disk.free_bytes = room })
    outcome = run_command(pack_image)
    expect outcome.exit_code == 1 and outcome.stdout == ""
    expect read_file("disk.pack") == older_pack and file_names() == names
  })
}

test "two runs that save one pack act as if one ran after the other" with scenarios {
  with_image(() => check_concurrent(pack_image, "disk.img --pack disk.pack"))
}
