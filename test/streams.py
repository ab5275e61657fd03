#!/usr/bin/env python3
# Runs the built program, $PROGRAM, with each file that it names as its standard output or its
# standard error. The simulated machine's streams can't be files.
import itertools
import os
import pty
import subprocess
import tempfile
from subprocess import DEVNULL, PIPE

PROGRAM = os.environ["PROGRAM"]
LINKS = ["", "hard_", "soft_"]
MODES = ["ab", "r+b"]  # These are the shell's >> and <>.

# Each kind of run, and each way to fail. Beside it are the files among its arguments that exist,
# and what a message calls each.
COMMANDS = [
    ("in", {"in": "original"}),
    ("in --apply target", {"in": "original", "target": "target"}),
    ("in --apply target --trust-target", {"in": "original", "target": "target"}),
    ("in --apply target --create", {"in": "original", "target": "target"}),
    ("in --apply new --create", {"in": "original"}),
    ("in --pack new", {"in": "original"}),
    ("in --pack pack", {"in": "original", "pack": "pack"}),
    ("pack --from-pack", {"pack": "pack"}),
    ("pack --from-pack --apply target", {"pack": "pack", "target": "target"}),
    ("pack --from-pack --apply new --create", {"pack": "pack"}),
    ("pack --from-pack --apply missing", {"pack": "pack"}),
    ("in --from-pack --apply target", {"in": "pack", "target": "target"}),
    ("in --apply missing", {"in": "original"}),
    ("in --apply pack", {"in": "original", "pack": "target"}),
    ("in --apply in", {"in": "original"}),
]


def make_files():
    """Makes an original, its target and its pack, two links to each, and a link to itself."""
    with open("in", "wb") as file:
        file.write(b"head" + bytes(100000) + b"tail")

    with open("target", "wb") as file:
        file.truncate(100008)

    subprocess.check_output([PROGRAM, "in", "--pack", "pack"])
    os.symlink("loop", "loop")
    for name in ["in", "target", "pack"]:
        os.link(name, f"hard_{name}")
        os.symlink(name, f"soft_{name}")


def contents():
    """Returns what each file in the folder holds."""
    found = {}
    for name in os.listdir():
        with open(name if name != "loop" else os.devnull, "rb") as file:
            found[name] = file.read()

    return found


def refusals(command, name, streams):
    """Runs the command with the file `name` as its `streams`, in each mode, and by each link in the
    arguments or in the redirection. Each run has to fail and change nothing. Yields those runs."""
    before = contents()
    for link, mode in itertools.product(LINKS, MODES):
        linked = [link + word if word == name else word for word in command.split()]
        for arguments, opened in [(command.split(), link + name), (linked, name)]:
            with open(opened, mode) as file:
                outputs = {"stdout": PIPE, "stderr": PIPE} | {stream: file for stream in streams}
                run = subprocess.run([PROGRAM, *arguments], **outputs)

            case = f"{' '.join(arguments)}, with {' and '.join(streams)} in {opened}"
            assert contents() == before, f"a file was changed by {case}"
            assert run.returncode == 1, f"{case} wasn't refused"
            yield run


def check_that_standard_output_is_refused():
    commands = COMMANDS + [
        ("in --apply /dev/stdout", {"target": "target"}),
        ("in --apply /dev/stdout --trust-target", {"target": "target"}),
        ("in --pack /dev/stdout", {"pack": "pack"}),
    ]
    for command, roles in commands:
        for name, role in roles.items():
            for run in refusals(command, name, ["stdout"]):
                assert f"standard output is the {role},".encode() in run.stderr, run


def check_that_standard_error_is_refused():
    commands = [(command, list(roles)) for command, roles in COMMANDS] + [
        ("in --apply /dev/stdout", ["in"]),
        ("in --apply /dev/stderr", ["target"]),
        ("/dev/stderr", ["in"]),
    ]

    # Even looking at some of these fails, and that mustn't be reported either.
    for bad in ["missing/file", "loop", "in/file", "x" * 256, "/proc/self/mem"]:
        commands += [
            (f"in --apply {bad} --create", ["in"]),
            (f"in --pack {bad}", ["in"]),
            (f"{bad} --apply target", ["target"]),
            (f"{bad} --pack pack", ["pack"]),
        ]

    for command, names in commands:
        for name, streams in itertools.product(names, [["stderr"], ["stdout", "stderr"]]):
            for run in refusals(command, name, streams):
                assert not run.stdout, run


def check_that_a_terminal_is_told_why_it_is_refused():
    screen, terminal = pty.openpty()
    run = subprocess.run([PROGRAM, "in", "--pack", "/dev/stdout"], stdout=terminal, stderr=terminal)
    assert run.returncode == 1 and b"standard output is the pack" in os.read(screen, 1000)


def check_that_any_other_standard_output_will_do():
    """That's even a device, or a file that has no name or too long a one to look up."""
    top = os.getcwd()
    for _ in range(20):
        os.mkdir("x" * 250)
        os.chdir("x" * 250)

    with open("log", "wb") as deep, open(f"{top}/nameless", "wb") as nameless:
        os.chdir(top)
        os.remove("nameless")
        for output in [DEVNULL, nameless, deep]:
            subprocess.run([PROGRAM, "in", "--apply", "target"], stdout=output, check=True)


def check_that_any_other_standard_error_gets_the_messages():
    for arguments, code, message in [
        (["in", "--apply", "missing"], 1, b'blankmap: "missing": no such file or folder\n'),
        (["in", "--apply", "target"], 0, b""),
    ]:
        with open("log", "w+b") as log:
            run = subprocess.run([PROGRAM, *arguments], stdout=DEVNULL, stderr=log)
            log.seek(0)
            assert (run.returncode, log.read()) == (code, message)


# Each check has a folder of its own.
top_folder = os.getcwd()
for check in [
    check_that_standard_output_is_refused,
    check_that_standard_error_is_refused,
    check_that_a_terminal_is_told_why_it_is_refused,
    check_that_any_other_standard_output_will_do,
    check_that_any_other_standard_error_gets_the_messages,
]:
    with tempfile.TemporaryDirectory(dir=top_folder) as folder:
        os.chdir(folder)
        make_files()
        check()
