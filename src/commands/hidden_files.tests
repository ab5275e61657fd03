// The hidden files that packs and new targets are drafted in: none is lost while it's being read,
// and none that an interrupted run left outlasts the next run.
import file_details
import io
import shlex
import system { Disk }
import server/scenarios {
  CommandResult, main_host, read_file, run_command, set_disk_fault, start_command, wait, write_file,
}
import /src/main {
  all_files, blank, file_names, image, image_heading, image_map, image_pack, image_plan, pack_image,
  with_image,
}
import /src/model { ShortSize }

const leftover = "left......over..................by a run"
const hidden_pack = ".disk.pack.817cbb8d8f25df67.saving~"
const hidden_copy = ".copy.img.be4c4efad9cdfdbd.saving~"

test "a run that would remove the file that it reads is refused, and changes nothing"
    with scenarios {
  (name, contents, options) = each(
    (hidden_pack, leftover, "-f 46 -m 8 -b 8 -w 6 --pack disk.pack"),
    (hidden_copy, leftover, "-f 46 -m 8 -b 8 -w 6 --apply copy.img --create"),
    (hidden_copy, image_pack, "--from-pack --apply copy.img --create"),
  )
  with_image(() => {
    write_file(name, contents)
    before = all_files()
    outcome = run_command("{name} {options}")
    expect outcome.exit_code == 1 and outcome.stdout == "" and outcome.stderr.contains("hidden")
    expect all_files() == before
  })
}

test "a hidden file can be mapped, or copied to another name" with scenarios {
  expected = """
    # Map of 40 bytes, with runs of 0x2e of at least 8 bytes
    #       start    end  bytes
    data        0     14     14
    filler     14     32     18
    data       32     40      8
    # 1 run, 18 bytes

    # Plan for blocks of 8 bytes, at 6 per write and 1 per byte
    #       start    end  bytes
    write       0     14     14
    write      32     40      8
    # 2 writes, 22 bytes, cost 34 (the whole file would cost 46)

    """

  with_image(() => {
    write_file(hidden_pack, leftover)
    map_it = "{hidden_pack} -f 46 -m 8 -b 8 -w 6"
    expect run_command(map_it) == CommandResult { stdout: expected }
    expect run_command("{map_it} --pack saved.pack")
      == CommandResult { stdout: "{expected}# Packed\n" }
    expect run_command("{map_it} --apply saved.img --create").exit_code == 0
    expect read_file("saved.img") == leftover and read_file(hidden_pack) == leftover

    write_file(hidden_copy, image_pack)
    expect run_command("{hidden_copy} --from-pack")
      == CommandResult { stdout: "{image_heading}{image_plan}" }

    // A target that exists needs no hidden file.
    write_file("copy.img", blank)
    expect run_command("{hidden_copy} --from-pack --apply copy.img --create").exit_code == 0
    expect read_file("copy.img") == image and read_file(hidden_copy) == image_pack
  })
}

// Has the library begin `count` saves of `name` at once, in the folder "to". Returns their hidden
// files, which each hold the image's pack, and are in use until they're dropped.
fn begin_saves(name: [u8], count: Int) -> List<(Text, io.File)> {
  :ok(folder) = Disk.open_to_change(:path("to/{system.decode_file_name(name)}")) else {
    panic("the folder opens")
  }

  var drafts = List<(Text, io.File)>()
  for _ in 0..count {
    before = io.list_names("to")
    :ok(handle) = Disk.draft(folder, name, :writable, none) else panic("the save begins")
    hidden =
      io.list_names("to").first_where(each => not before.has(each)) else panic("it has a file")
    draft = io.File.of(handle, hidden)
    draft.add(image_pack)
    drafts.push((hidden, draft))
  }

  drafts
}

// A long name is cut short in its hidden files' names, so this one can have anything near the cut.
data OutputName { is_long: Bool, ending: List<NamePiece> } where ending.size <= 8
type NamePiece = letter | accent | emoji | first_byte | later_byte

fn OutputName.bytes(self) -> List<u8> {
  var name = List.filled(if @is_long { 217 } else { 1 }, u8('k'))
  for piece in @ending {
    match piece {
      :letter => name.push('k')
      :accent => name.extend("é")
      :emoji => name.extend("😀")
      :first_byte => name.push(0xf0)
      :later_byte => name.push(0x80)
    }
  }

  name
}

type Route = direct | symbolic_link | hard_link | hard_link_of_same_name
type Making = pack | pack_by_link | target | target_from_pack

test "no run loses the file that it reads, and it's only refused for one of its own hidden files" (
  output: OutputName,
  is_own: Bool,
  save_count: ShortSize,
  route: Route,
  making: Making,
) with scenarios {
  name = system.decode_file_name(output.bytes())
  with_image(() => {
    source = main_host().run_function(() => {
      io.make_folders("to")
      saves = begin_saves(concat([output.bytes(), if is_own { "" } else { "2" }]), save_count)
      hidden = saves[save_count - 1].0
      file_details.make_symlink(system.any_path("to/{name}"), "output_link")
      match route {
        :direct => "to/{hidden}"
        :symbolic_link => {
          file_details.make_symlink(system.any_path("to/{hidden}"), "link")
          "link"
        }
        :hard_link | :hard_link_of_same_name => {
          link = if route is :hard_link { "to/link" } else { hidden }
          file_details.make_hard_link_in(io.Folder.open_to_edit("."), "to/{hidden}", link)
          link
        }
      }
    })

    options: List<Text> = match making {
      :pack => ["--pack", "to/{name}"]
      :pack_by_link => ["--pack", "output_link"]
      :target => ["--apply", "to/{name}", "--create"]
      :target_from_pack => ["--from-pack", "--apply", "to/{name}", "--create"]
    }

    before = file_names("to")
    outcome = run_command(shlex.join([source] + options))
    expect main_host().run_function(() => io.read_text(system.any_path(source))) == image_pack
    if is_own and route is :direct | :symbolic_link {
      expect outcome.exit_code == 1 and outcome.stdout == "" and outcome.stderr.contains("hidden")
      expect file_names("to") == before
    } else {
      expect outcome.exit_code == 0 and file_names("to").has(name)
    }
  })
}

test "what an interrupted run left isn't part of the next run's target, and is removed"
    with scenarios {
  with_image(() => {
    names = (file_names() + ["new.img"]).sorted()
    write_file(".new.img.8eaf77c57d1b95dc.saving~", "?".repeat(100))
    map_image = "-f 46 -m 8 -b 8 -w 6"
    expect run_command("disk.img {map_image} --apply new.img --create")
      == CommandResult { stdout: "{image_map}\n{image_plan}# Applied\n" }
    expect run_command("new.img {map_image}")
      == CommandResult { stdout: "{image_map}\n{image_plan}" }
    expect read_file("new.img") == image and file_names() == names
  })
}

test "two interrupted runs that save one pack leave nothing after the next" with scenarios {
  with_image(() => {
    names = file_names()
    set_disk_fault(:slow(1s))
    runs = [start_command(pack_image), start_command(pack_image)]
    wait(500ms)
    for run in runs { run.signal(:int) }
    for run in runs { expect run.wait_for_exit(1m) == 130 }
    set_disk_fault(:ok)

    expect file_names() != names
    expect run_command(pack_image).exit_code == 0
    expect read_file("disk.pack") == image_pack and file_names() == names
  })
}

test "a crowd of runs that save one pack have one hidden file between them" with scenarios {
  with_image(() => {
    names = file_names()
    set_disk_fault(:slow(1s))
    runs = List.filled_by(20, _ => start_command(pack_image))
    wait(500ms)
    expect file_names() == [hidden_pack] + names
    set_disk_fault(:ok)

    for run in runs { expect run.wait_for_exit(1m) == 0 }
    expect read_file("disk.pack") == image_pack and file_names() == names
  })
}

test "packs are still saved if their first hidden name is taken for good" with scenarios {
  with_image(() => {
    main_host().run_function(() => io.make_folders("./{hidden_pack}"))
    names = file_names()
    write_file(hidden_pack.replace(".saving", "-3.saving"), leftover)

    // The second run has to leave the first one's file alone.
    set_disk_fault(:slow(1s))
    first = start_command(pack_image)
    wait(500ms)
    expect run_command(pack_image).exit_code == 0 and first.wait_for_exit(1m) == 0
    expect read_file("disk.pack") == image_pack and file_names() == names
  })
}

type Event = start_pack | start_creation | interrupt(u8) | pause(ShortSize)
type Events = List<Event> where it.size <= 12
type Flags = List<Bool> where it.size <= 9

test "whichever runs were interrupted, the next that makes that name leaves no hidden file" (
  is_left_by_older_save: Flags,
  events: Events,
  is_next_a_pack: Bool,
) with scenarios {
  (save, create) = ("disk.img --pack to/out", "disk.img --apply to/out --create")
  with_image(() => {
    // Saves that don't take turns can leave any of their files, as earlier versions' did.
    main_host().run_function(() => {
      io.make_folders("to")
      for index, (hidden, _) in begin_saves("out", is_left_by_older_save.size) {
        if not is_left_by_older_save[index] { io.remove("to/{hidden}") }
      }
    })

    set_disk_fault(:slow(1s), optional: true)
    var runs = List<scenarios.HostProcess>()
    for event in events {
      match event {
        :start_pack => runs.push(start_command(save))
        :start_creation => runs.push(start_command(create))
        :interrupt(index) => if not runs.is_empty() { runs[index % runs.size].signal(:int) }
        :pause(length) => wait(200ms * length)
      }
    }

    wait(100ms)
    for run in runs { run.signal(:int) }
    for run in runs { expect run.wait_for_exit(1m) is not none }
    set_disk_fault(:ok)

    main_host().run_function(() => io.remove("to/out"))
    expect run_command(if is_next_a_pack { save } else { create }).exit_code == 0
    expect file_names("to") == ["out"]
  })
}
