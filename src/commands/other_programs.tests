// Another program changes the original, the pack or the target during a run.
import io
import server/scenarios { main_host, read_file, run_command, start_command, wait, write_file }
import /src/main {
  apply_image, apply_pack, blank, each_creation, failure, file_names, image, image_pack, older_pack,
  pack_image, run_with_each_pause, with_image,
}

test "an original that changes meanwhile never gives a mixed copy as a success" with scenarios {
  edited = image.upper_ascii().replace("......", "..!...")
  with_image(() => {
    wait(1s)  // The edit has to get a later modification time than the image has.
    (outcome, _) = run_with_each_pause(apply_image, _ => write_file("disk.img", edited))

    if outcome.exit_code == 0 {
      expect read_file("blank.img") == image or read_file("blank.img") == edited
    } else {
      expect outcome == failure(`"./disk.img": it has changed since it was read`)
    }
  })
}

test "an original that changes meanwhile never gives a mixed pack" with scenarios {
  edited = each(image.upper_ascii().replace("......", "..!..."), image.first_bytes(45))
  with_image(() => {
    write_file("edited.img", edited)
    expect run_command("edited.img -f 46 -b 8 -w 6 --pack edited.pack").exit_code == 0
    wait(1s)  // The edit has to get a later modification time than the image has.
    (outcome, _) = run_with_each_pause(pack_image, _ => write_file("disk.img", edited))

    saved = read_file("disk.pack")
    if outcome.exit_code == 0 {
      expect saved == image_pack or saved == read_file("edited.pack")
    } else {
      expect outcome == failure(`"./disk.img": it has changed since it was read`)
      expect saved == older_pack
    }
  })
}

test "a pack that changes meanwhile never gives a wrong copy as a success" with scenarios {
  with_image(() => {
    write_file("copy.img", blank)
    wait(1s)  // The edit has to get a later modification time than the pack has.
    edited = each(image_pack.replace("xy", "XY"), "")
    (outcome, edit_made) = run_with_each_pause(apply_pack, _ => write_file("good.pack", edited))

    if outcome.exit_code == 0 {
      expect read_file("copy.img") == image
    } else {
      expect edit_made is not none and outcome.exit_code == 1 and outcome.stdout == ""
    }
  })
}

test "an original that changes while it's copied leaves no new target, and no hidden file"
    with scenarios {
  (command, source) = each(
    ("disk.img -f 46 -b 8 -w 6 --apply copy.img --create", "disk.img"),
    ("good.pack --from-pack --apply copy.img --create", "good.pack"),
  )
  with_image(() => {
    (names, original) = (file_names(), read_file(source) else panic("it's there"))
    wait(1s)  // The edit has to get a later modification time than the source has.
    edited = each(original.replace("xy", "XY"), "")
    (outcome, edit_made) = run_with_each_pause(command, _ => write_file(source, edited))

    if outcome.exit_code == 0 {
      expect read_file("copy.img") == image or read_file("copy.img") == edited
      expect file_names() == (names + ["copy.img"]).sorted()
    } else {
      expect edit_made is not none and outcome.exit_code == 1 and outcome.stdout == ""
      expect file_names() == names
    }
  })
}

test "a target that's replaced while the run waits for it isn't a success" with scenarios {
  with_image(() => {
    process = main_host().run_function(() => {
      _lock = io.lock("blank.img")
      waiting = start_command(apply_image)
      wait(1s)
      io.rename("blank.img", "blank.old")
      io.save("blank.img", blank)
      waiting
    })

    expect process.wait_for_exit(1m) == 1
    expect read_file("blank.img") == blank and read_file("blank.old") == blank
  })
}

// What another program may do to a file, without asking for its lock.
type Mishap = emptied | shortened | lengthened | removed | moved | replaced

fn Mishap.befall(self, path: Path) {
  match self {
    :emptied => io.open_to_write(path).resize(0)
    :shortened => io.open_to_write(path).resize(blank.size - 1)
    :lengthened => io.open_to_write(path).add(".")
    :removed => io.remove(path)
    :moved => io.rename(path, "aside")
    :replaced => {
      io.rename(path, "aside")
      io.save(path, blank)
    }
  }
}

test "a target that loses its name or its size never gives a wrong copy as a success"
    with scenarios {
  with_image(() => {
    (mishap, trust) = (each(Mishap.all), each("", " --trust-target"))
    (outcome, was_complete) = run_with_each_pause("{apply_image}{trust}", _ => {
      is_complete = read_file("blank.img") == image
      main_host().run_function(() => mishap.befall("blank.img"))
      is_complete
    })

    if was_complete is none {
      expect outcome.exit_code == 0 and read_file("blank.img") == image
    }

    if was_complete == false {
      expect outcome.exit_code == 1 or read_file("blank.img") == image
    }

    if outcome.exit_code != 0 { expect outcome.exit_code == 1 and outcome.stdout == "" }
  })
}

test "a file that appears while the target is being made isn't replaced" with scenarios {
  with_image(() => {
    names = (file_names() + ["copy.img"]).sorted()
    (outcome, has_appeared) = run_with_each_pause(each_creation(), _ => {
      is_free = read_file("copy.img") is none
      if is_free { write_file("copy.img", "mine") }
      is_free
    })

    if has_appeared == true {
      expect outcome == failure("the target has 4 bytes, but the original has 80")
      expect read_file("copy.img") == "mine"
    } else {
      expect outcome.exit_code == 0 and read_file("copy.img") == image
    }

    expect file_names() == names
  })
}

test "a prefilled file that appears while the target is being made is the target" with scenarios {
  with_image(() => {
    names = (file_names() + ["copy.img"]).sorted()
    (outcome, _) = run_with_each_pause(each_creation(), _ => {
      if read_file("copy.img") is none { write_file("copy.img", blank) }
    })

    expect outcome.exit_code == 0 and read_file("copy.img") == image and file_names() == names
  })
}
