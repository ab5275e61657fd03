#!/usr/bin/env python3
# Runs the built program, $PROGRAM, with its real vector code and cores, on files that are too
# large for the simulated machine.
import itertools
import os
import random
import re
import signal
import subprocess
import tempfile
import time
import zlib

MIB = 1 << 20
GIB = 1 << 30


def blankmap(*arguments, timeout=None):
    """Returns the (start, end) of the filler rows, and those of the write rows."""
    command = [os.environ["PROGRAM"], *map(str, arguments)]
    output = subprocess.check_output(command, text=True, timeout=timeout)
    rows = [line.split() for line in output.splitlines() if line and not line.startswith("#")]
    found = [[(int(row[1]), int(row[2])) for row in rows if row[0] == kind]
             for kind in ("filler", "write")]
    for noun, spans in zip(("run", "write"), found):
        if noun == "run" and "--from-pack" in arguments:
            continue  # A pack has no map.

        total = sum(end - start for start, end in spans)
        assert re.search(rf"\n# {len(spans)} {noun}s?, {total} bytes?\b", output)

    # The printed cost is that of the printed rows, at the printed prices.
    per_write, per_byte = map(int, re.search(r"at (\d+) per write and (\d+) per", output).groups())
    cost = sum(per_write + (end - start) * per_byte for start, end in found[1])
    assert f" cost {cost} (" in output
    return found


def save(name, contents):
    with open(name, "wb") as file:
        file.write(contents)


def save_sparse(name, size, pieces=()):
    """Makes a file that's all holes, but for these (offset, bytes)."""
    with open(name, "wb") as file:
        file.truncate(size)
        for offset, piece in pieces:
            file.seek(offset)
            file.write(piece)


def check_runs_of_every_scale():
    rng = random.Random(1)
    original = bytearray()
    while len(original) < 40 * MIB:  # That's more than two cores' jobs.
        original += b"\xff" * rng.randrange(1 << rng.choice([3, 6, 7, 12, 19]))
        original += rng.randbytes(rng.randrange(1 << rng.choice([2, 6, 16])))

    # One short run straddles the end of a job, and another that of a buffer.
    for boundary in (16 * MIB, 17 * MIB):
        original[boundary - 4:boundary + 4] = b"x" + b"\xff" * 6 + b"x"

    save("original", original)
    all_runs = [match.span() for match in re.finditer(rb"\xff+", original)]
    settings = [
        (1, 1, 0), (6, 3, 10), (62, 512, 100), (63, 7, 62), (4096, 4096, 16384), (MIB, 3 * MIB, 1),
    ]
    for (min_run, block_size, write_cost), whole in itertools.product(settings, (False, True)):
        options = ["-f", "0xff", "-m", min_run, "-b", block_size, "-w", write_cost]
        if whole:
            options.append("--whole-blocks")

        save("target", b"\xff" * len(original))
        runs, writes = blankmap("original", *options, "--apply", "target")
        assert runs == [(start, end) for start, end in all_runs if end - start >= min_run]
        assert all(start % block_size == 0 for start, _ in writes)
        assert not whole or all(end % block_size == 0 or end == len(original) for _, end in writes)
        assert all(after[0] - before[1] > write_cost for before, after in zip(writes, writes[1:]))
        with open("target", "rb") as target:
            assert target.read() == original

        assert blankmap("original", *options, "--pack", "pack") == [runs, writes]
        body = b"blankmap-pack 1 %d 255 %d %d 1\n" % (len(original), block_size, write_cost)
        body += b"".join(b"%d %d\n%s\n" % (*write, original[slice(*write)]) for write in writes)
        with open("pack", "rb") as pack:
            assert pack.read() == body + b"end %08x\n" % zlib.crc32(body)

        os.remove("target")
        assert blankmap("pack", "--from-pack", "--apply", "target", "--create") == [[], writes]
        with open("target", "rb") as target:
            assert target.read() == original


def check_offsets_past_32_bits():
    far = (1 << 32) + 5000
    size = far + MIB
    save_sparse("original", size, [(0, b"head"), (far, b"tail")])
    save_sparse("target", size)
    runs, writes = blankmap("original", "--apply", "target")
    assert runs == [(4, far), (far + 4, size)], runs
    assert writes == [(0, 4), ((1 << 32) + 4096, far + 4)], writes
    assert os.path.getsize("target") == size
    with open("target", "rb") as target:
        assert target.read(8) == b"head\0\0\0\0"
        target.seek(far - 2)
        assert target.read(8) == b"\0\0tail\0\0"

    _, writes = blankmap("original", "--whole-blocks")
    assert writes == [(0, 4096), ((1 << 32) + 4096, (1 << 32) + 8192)], writes
    assert blankmap("original", "--whole-blocks", "-b", "64P")[1] == [(0, size)]


def check_holes():
    rng = random.Random(2)
    original = bytearray(24 * MIB + 123)
    with open("original", "wb") as file:
        file.truncate(len(original))
        os.posix_fallocate(file.fileno(), 4 * MIB, 8 * MIB)  # This has room, but is never written.
        for _ in range(60):
            stretch = rng.choice([b"\0", b"\xff", b"x"]) * rng.choice([1, 4096, 70000])
            start = rng.randrange(len(original) - len(stretch)) // 2048 * 2048
            original[start:start + len(stretch)] = stretch
            file.seek(start)
            file.write(stretch)

    for filler in (b"\0", b"\xff"):
        runs, _ = blankmap("original", "-f", filler[0], "-m", 1)
        assert runs == [match.span() for match in re.finditer(filler + b"+", original)]

    # One byte among the target's holes is enough to refuse it.
    stray = original.index(bytes(MIB)) + MIB // 2
    save_sparse("target", len(original), [(stray, b"!")])
    command = [os.environ["PROGRAM"], "original", "--apply", "target"]
    refused = subprocess.run(command, capture_output=True, text=True)
    assert refused.returncode == 1 and f"offset {stray} doesn't" in refused.stderr, refused


def check_that_holes_are_not_read():
    size = 1 << 40  # Reading this would take minutes.
    save_sparse("original", size, [(size // 2, b"middle")])
    save_sparse("target", size)
    runs, writes = blankmap("original", "--apply", "target", timeout=20)
    assert runs == [(0, size // 2), (size // 2 + 6, size)], runs
    assert writes == [(size // 2, size // 2 + 6)], writes

    # Nor are a new target's, and they aren't written either.
    blankmap("original", "--pack", "pack", timeout=20)
    for source in (["original"], ["pack", "--from-pack"]):
        os.remove("target")
        blankmap(*source, "--apply", "target", "--create", timeout=20)
        assert os.path.getsize("target") == size and os.stat("target").st_blocks * 512 < MIB
        with open("target", "rb") as target:
            target.seek(size // 2 - 1)
            assert target.read(8) == b"\0middle\0"


def bytes_read():
    """Counts what this process has read, along with the children that it has waited for."""
    with open("/proc/self/io") as counts:
        return int(re.search(r"rchar: (\d+)", counts.read())[1])


def check_that_reading_holes_is_warned_of():
    """However a large file is kept from the sandbox, a run warns just if it reads its holes."""
    def plain(name):
        return name

    def by_descriptor(name):
        os.dup2(held := os.open(name, os.O_RDWR), 50)
        os.close(held)
        return "/dev/fd/50"

    def not_utf8(name):
        os.rename(name, name + "\udcff")
        return name + "\udcff"

    def private(name):
        os.chmod(name, 0o600)
        os.chown(name, 1000, 1000)
        return name

    def in_private_folder(name):
        os.chmod(os.path.dirname(name), 0o750)
        os.chown(os.path.dirname(name), 1000, 1000)
        return name

    ways = [plain, by_descriptor, not_utf8] + [private, in_private_folder] * (os.geteuid() == 0)
    jobs = [("original", False), ("original", True), ("target", True)]
    outputs = {}
    for way, (role, applies), size in itertools.product(ways, jobs, [GIB - 1, GIB]):
        names = {each: f"{tempfile.mkdtemp(dir='.')}/{each}.img" for each in ["original", "target"]}
        save_sparse(names["original"], size, [(0, b"hi\n")])
        save_sparse(names["target"], size)
        names[role] = way(names[role])
        command = [os.environ["PROGRAM"], names["original"]]
        if applies:
            command += ["--apply", names["target"]]

        before = bytes_read()
        run = subprocess.run(command, capture_output=True, pass_fds=[50] * (way is by_descriptor))
        read_holes = bytes_read() - before > 10 * MIB
        assert run.returncode == 0, run
        assert run.stdout == outputs.setdefault((size, applies), run.stdout), run
        assert not (way is plain and read_holes)
        if read_holes and size >= GIB:
            shown = names[role].removeprefix("./").removesuffix("\udcff").encode()
            assert run.stderr.count(b"\n") == 1 and b"holes" in run.stderr, f"{way.__name__} {role}"
            assert shown in run.stderr, run
        else:
            assert run.stderr == b"", run


def check_the_largest_size():
    size, cost = 1 << 56, (1 << 63) - 1
    body = b"blankmap-pack 1 %d 255 1 %d %d\n%d %d\nx\n" % (size, cost, cost, size - 1, size)
    save("pack", body + b"end %08x\n" % zlib.crc32(body))
    assert blankmap("pack", "--from-pack") == [[], [(size - 1, size)]]


def check_that_killed_runs_can_be_finished():
    os.mkdir("killed")
    save("original", b"\xff" * (200 * MIB) + b"x" * (200 * MIB))
    for made, arguments in [
        ("pack", ["original", "-f", "255", "--pack", "killed/pack"]),
        ("target", ["killed/pack", "--from-pack", "--apply", "killed/target", "--create"]),
    ]:
        before = os.listdir("killed")
        command = [os.environ["PROGRAM"], *arguments]
        processes = [subprocess.Popen(command, stdout=subprocess.DEVNULL) for _ in range(3)]
        while os.listdir("killed") == before and processes[0].poll() is None:
            time.sleep(0.001)

        time.sleep(0.02)  # The others have begun by then too.
        for process in processes:
            process.send_signal(signal.SIGKILL)
            process.wait()

        blankmap(*arguments)
        assert sorted(os.listdir("killed")) == sorted([*before, made])

    subprocess.check_call(["cmp", "original", "killed/target"])


def check_that_a_new_target_is_whole_once_it_has_its_name():
    save("original", bytes(MIB) + b"x" * (400 * MIB))
    command = [os.environ["PROGRAM"], "original", "--apply", "named", "--create"]
    process = subprocess.Popen(command, stdout=subprocess.DEVNULL)
    while not os.path.exists("named") and process.poll() is None:
        time.sleep(0.001)

    process.send_signal(signal.SIGKILL)
    process.wait()
    subprocess.check_call(["cmp", "original", "named"])


# Each check has an empty folder of its own.
top_folder = os.getcwd()
for check in [
    check_runs_of_every_scale,
    check_holes,
    check_that_holes_are_not_read,
    check_that_reading_holes_is_warned_of,
    check_offsets_past_32_bits,
    check_the_largest_size,
    check_that_killed_runs_can_be_finished,
    check_that_a_new_target_is_whole_once_it_has_its_name,
]:
    with tempfile.TemporaryDirectory(dir=top_folder) as folder:
        os.chdir(folder)
        check()
