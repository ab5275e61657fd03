#!/usr/bin/env python3
# Runs the built program, $PROGRAM, with each file that it names as its standard error. The
# simulated machine's streams can't be files.
import itertools
import os
import pty
import subprocess

PROGRAM = os.environ["PROGRAM"]

# Each kind of run, and each way to fail, with the files among its arguments that exist.
COMMANDS = [
    ("in", ["in"]),
    ("in --apply target", ["in", "target"]),
    ("in --apply target --trust-target", ["in", "target"]),
    ("in --apply target --create", ["in", "target"]),
    ("in --apply new --create", ["in"]),
    ("in --pack new", ["in"]),
    ("in --pack pack", ["in", "pack"]),
    ("pack --from-pack", ["pack"]),
    ("pack --from-pack --apply target", ["pack", "target"]),
    ("pack --from-pack --apply new --create", ["pack"]),
    ("in --from-pack --apply target", ["in", "target"]),
    ("in --apply pack", ["in", "pack"]),
    ("in --apply in", ["in"]),
    ("in --apply /dev/stdout", ["in"]),
    ("in --apply /dev/stderr", ["target"]),
    ("/dev/stderr", ["in"]),
]

# Even looking at some of these fails, and that mustn't be reported either.
for bad in ["missing/file", "loop", "in/file", "x" * 256, "/proc/self/mem"]:
    COMMANDS += [
        (f"in --apply {bad} --create", ["in"]),
        (f"in --pack {bad}", ["in"]),
        (f"{bad} --apply target", ["target"]),
        (f"{bad} --pack pack", ["pack"]),
    ]


def contents():
    """Returns what each file in the folder holds."""
    found = {}
    for name in os.listdir():
        with open(name if name != "loop" else os.devnull, "rb") as file:
            found[name] = file.read()

    return found


with open("in", "wb") as file:
    file.write(b"head" + bytes(100000) + b"tail")

with open("target", "wb") as file:
    file.truncate(100008)

subprocess.check_output([PROGRAM, "in", "--pack", "pack"])
os.symlink("loop", "loop")
for name in ["in", "target", "pack"]:
    os.link(name, f"hard_{name}")
    os.symlink(name, f"soft_{name}")

before = contents()
for command, names in COMMANDS:
    for name, link, mode in itertools.product(names, ["", "hard_", "soft_"], ["ab", "r+b"]):
        # The file is also tried by a link in the arguments, and as standard output too.
        linked = [link + word if word == name else word for word in command.split()]
        for arguments, stream, output in [
            (command.split(), link + name, subprocess.PIPE),
            (linked, name, subprocess.PIPE),
            (linked, name, None),
        ]:
            with open(stream, mode) as errors:
                run = subprocess.run([PROGRAM, *arguments], stdout=output or errors, stderr=errors)

            case = f"{' '.join(arguments)}, with standard error in {stream}"
            assert contents() == before, f"a file was changed by {case}"
            assert run.returncode == 1 and not run.stdout, f"{case} wasn't refused"

# A terminal is still told why it's refused.
screen, terminal = pty.openpty()
run = subprocess.run([PROGRAM, "in", "--pack", "/dev/stdout"], stdout=terminal, stderr=terminal)
assert run.returncode == 1 and b"standard output is the pack" in os.read(screen, 1000)

# Any other file gets the messages, and doesn't stop a run.
for arguments, code, message in [
    (["in", "--apply", "missing"], 1, b'blankmap: "missing": no such file or folder\n'),
    (["in", "--apply", "target"], 0, b""),
]:
    with open("log", "w+b") as log:
        run = subprocess.run([PROGRAM, *arguments], stdout=subprocess.DEVNULL, stderr=log)
        log.seek(0)
        assert (run.returncode, log.read()) == (code, message)
