# Blank Region Mapper

A disk image or a preallocated file is often mostly zeros, or another filler byte, and copying all
of that wastes time. `blankmap` finds the long runs of filler in such a file, and plans the cheapest
aligned writes that reproduce the rest. It prints the map and the plan. It can carry the plan out to
make a copy, or save the plan and its data as a pack, which restores the file anywhere.

## Getting started

Build the program from the top of the project. That needs Stet and a C compiler. If you move the
program, keep the folder blankmap.foreign beside it.

```sh
stet build -o tmp/blankmap
cd tmp
```

Make an image of 1 MiB with three words in it, and map it. A map changes no file.

```sh
truncate -s 1M disk.img
printf boot | dd of=disk.img conv=notrunc status=none
printf index | dd of=disk.img bs=1 seek=10000 conv=notrunc status=none
printf record | dd of=disk.img bs=1 seek=500000 conv=notrunc status=none
./blankmap disk.img
```

```text
# Map of 1048576 bytes, with runs of 0x00 of at least 4096 bytes
#         start      end    bytes
data          0        4        4
filler        4    10000     9996
data      10000    10005        5
filler    10005   500000   489995
data     500000   500006        6
filler   500006  1048576   548570
# 3 runs, 1048561 bytes

# Plan for blocks of 4096 bytes, at 16384 per write and 1 per byte
#         start      end    bytes
write         0    10005    10005
write    499712   500006      294
# 2 writes, 10299 bytes, cost 43067 (the whole file would cost 1064960)
```

A row covers the bytes from `start` up to, but not including, `end`. The plan skips a gap only when
that lowers the cost. Here the first gap is written through, since skipping it would save 8188 and
add a write that costs 16384.

## Making a copy

`--apply` carries the plan out on a file, which is called the target. The target has to be
prefilled, which means that it has the original's size and already holds the filler.

```sh
truncate -s 1M copy.img
./blankmap disk.img --apply copy.img
cmp disk.img copy.img
```

This prints the same map and plan, and then `# Applied` once the copy is on disk. If you have no
target yet, add `--create`, and the program makes one.

```sh
./blankmap disk.img --apply new.img --create
cmp disk.img new.img
```

A target is refused, and left as it was, if it's the file that's being read, has another size than
the original, has anything but filler where the plan doesn't write, or is missing without
`--create`. That option never replaces, resizes or refills a file that exists.

## Saving and restoring a pack

A pack holds the plan and its data, without the filler that the plan skips. `--pack` saves one, and
`--from-pack` reads one in place of the original.

```sh
./blankmap disk.img --pack disk.pack
./blankmap disk.pack --from-pack --apply restored.img --create
cmp disk.img restored.img
```

`--pack` replaces a file of that name, unless it's the original. The whole pack is checked before
any target is made or written, and a damaged one is refused.

**A new pack or target gets the usual mode less the umask, even if the original is private.** So
others may be able to read its data. To prevent that, run `umask 077` first.

## Options

The command is `blankmap FILE`, with any of these options. In a size, K, M and G are powers of 1024.

| Option | Default | Meaning |
|-|-|-|
| `-f`, `--filler` | 0 | This is the filler byte, as in `255` or `0xff`. |
| `-m`, `--min-run` | 4K | This is the shortest run that the map shows. It doesn't affect the plan. |
| `-b`, `--block-size` | 4K | Every write starts at a multiple of this. |
| `-w`, `--write-cost` | 16384 | Each write costs this much. It's a whole number, in any unit. |
| `-c`, `--byte-cost` | 1 | Each byte that's written costs this much, in the same unit. For a fraction, scale up both costs. |
| `--whole-blocks` | | End every write on a block boundary too, or at the end of the file. |
| `--apply TARGET` | | Carry out the plan on TARGET, and sync it. |
| `--create` | | With `--apply`, make TARGET if it's missing, full of filler. Zeros are left as holes. |
| `--trust-target` | | With `--apply`, don't read the target's gaps to check that they hold the filler. Whatever they hold stays there. |
| `--pack PACK` | | Save the plan and its data in PACK. This can't be used with `--apply` or `--from-pack`. |
| `--from-pack` | | Read FILE as a pack, check all of it, and take its plan as it is. This can't be used with `-f`, `-m`, `-b`, `-w`, `-c` or `--whole-blocks`. |

A write usually stops at its last byte of data. For a device that takes only whole blocks,
`--whole-blocks` carries it on to the end of that block, with the original's own bytes, or to the
end of the file if that comes first. The map stays the same, but the plan changes.

```sh
./blankmap disk.img --whole-blocks | tail -n 3
```

```text
write         0    12288    12288
write    499712   503808     4096
# 2 writes, 16384 bytes, cost 49152 (the whole file would cost 1064960)
```

The added bytes are counted, applied and packed like any others, so a target needn't hold filler
there. They also shorten the gap after them. If what's left no longer pays for another write, it's
written through, so the plan can have fewer writes than without the option. A pack doesn't record
the option, but has the longer writes.

## When a run fails

| Exit code | Meaning |
|-|-|
| 0 | The run succeeded. |
| 1 | A file was refused, or couldn't be read or written. |
| 2 | The command line is bad, or the program can't start. |
| 101 | The program panicked, as it does if the process that finds holes is killed. |
| 102 | The program ran out of memory. |
| 141 | The program that was reading the output has gone. |

After a crash or a disk error, an existing target may be partly written. Running the command again
finishes it, as long as its filler had reached the disk.

A pack or a new target is made in a hidden file beside its name, and only gets that name once it's
whole and on disk. So whenever a run stops, the name never holds part of one. A failure removes the
hidden file. A run that's killed, even by Ctrl-C, may leave it until the next run that makes that
name. Runs that make one name take turns, so however many were killed, the next leaves no hidden
file. That run is refused if FILE is the hidden file, or a symbolic link to it. To save what it
holds, give the pack or the target another name.

## Limits

- **Another program that writes the original, the pack or the target during a run can spoil the
  result, with exit code 0.** A write goes unnoticed if the original or the pack keeps its size and
  its modification time, or the target keeps its name and its size.
- The original, the pack and the target have to be regular files, and not pipes or devices.
- A pack gives the original's size as SIZE, and that's trusted. So with `--create`, a tiny pack can
  fill the disk.
- A pack that replaces a file gets the mode that the old one had when the run began.
- With blocks of 2 GiB or more, the system splits a write, so its later pieces can start off a block
  boundary. The plan and the copy are still right.
- Running out of memory exits with 102, and can leave the hidden file. The options
  `-b 64P --whole-blocks --apply t --create` do that on a sparse 1 TiB file with a little data.
- Relative names are refused in a working folder with a very long path, such as 5,000 bytes.
- None of the files may be standard output or standard error. If one is standard error, the run is
  refused silently, since a message would damage that file. **A bad command line is still reported
  there, because its files aren't known,** and so is a program that can't start.

## Speed and memory

These were measured on four cores, with the files in the page cache.

| File | Mapped | Applied to a fresh target |
|-|-|-|
| A sparse 64 GiB image with 600 MB of data | 0.05 s, 5 MB | 0.33 s, 13 MB |
| An 8 GiB flash image that's nine tenths 0xff | 0.47 s, 6 MB | 1.4 s, 12 MB |
| 4 GiB of short records, for 13 million rows and 3 million writes | 0.53 s, 28 MB | 5.4 s, 29 MB |

With 28 GiB of data, on a machine with 24 GiB of memory, packing took 37 s, checking the pack 18 s,
and restoring it 45 s, each in 13 MB.

Memory grows by a few bytes for each run that's shown or skipped, or each write in a pack that's
read. A file with a run every few bytes can take up to about 130 MB more on each core. `--apply`
also holds 1 MiB on each core, or one block if that's larger, and up to 4 MB of waiting writes. With
`--whole-blocks`, one byte of data is enough to need all of its block in memory. Making or checking
a pack doesn't hold a block.

A sparse file's holes aren't read, except within 64 KiB of where data begins, or if they can't be
looked for. The search runs in a sandbox, which can't open:

- **Another user's private file, or one in their private folder, even when you're root.** That's
  usual for a virtual machine's disk. To make it quick, run `blankmap` as the file's owner.
- A file under /dev (even /dev/shm) or /proc, or one whose name isn't UTF-8.
- A target that another run made after this one began.

Such a file is read in full, which takes about 15 s for 64 GiB. If it has 1 GiB or more, a line on
standard error warns of that first. The output and the exit code are the same.

## The pack format

A pack holds exactly:
1. The line `blankmap-pack 1 SIZE FILLER BLOCK WRITE_COST BYTE_COST`, where SIZE is the original's.
2. For each write of the plan, the line `START END`, the write's bytes, and a newline.
3. The line `end CRC`, with gzip's CRC-32 of everything before that line, in eight lowercase hex
   digits.

The other numbers are decimal, without leading zeros, and fields have one space between them.

A pack is refused as damaged, before any target is made or written, if it departs from that form,
has the wrong CRC, has a SIZE over 64P or a value that its option would refuse, or has a write
that's empty, out of order, overlapping, off a block boundary or past SIZE. Writes may touch. The
CRC catches accidents, and not forgery.

## What's proved

The rules below are proved for every input, each of one step of the program. That the steps add up
to a whole copy is only tested, as are the other jobs under "What's only tested". The proofs take it
that no other program changes a file while it's read, and that Stet's library runs jobs on several
cores as a plain loop would. They don't rule out a panic. To check it all, run
`stet prove --thorough` and `stet test --thorough --scripts`.

These hold of the map and the plan (src/promises.stet), for the bytes that were scanned and the
filler, sizes, costs and `--whole-blocks` in the options:

- The map's runs are the ones that a plain byte-by-byte scan finds (src/plain.stet).
- The writes start on block boundaries, are in order and inside the file, and cover all the data.
  With `--whole-blocks`, each also ends on a block boundary or at the end of the file.
- Writing through any gap would raise the cost, and no other plan that's aligned in the same way and
  covers the data costs less.
- If bytes cost anything, the filler at the file's ends is skipped: each write has data in its first
  block, and ends with data or, with `--whole-blocks`, has data in its last block.
- The plan's totals are right: its writes, its bytes and the two costs.

These hold when a plan is applied, from an original or a pack:

- No file is written without `--apply` or `--pack`. A target is only made with `--create`, and only
  trusted with `--trust-target`.
- An existing target is only written if it's a regular file of the original's size, isn't the file
  that it's copied from, and has been locked. Opening it changes nothing.
- Unless it's trusted, an existing target is first put through the check that it's prefilled. That
  the check refuses a target that isn't prefilled is only tested, though most of its parts are
  proved.
- A new target has the original's size, and is filled, given all of the plan's writes and synced
  before it gets its name. Zeros are left as holes.
- Applying a plan writes only the plan's bytes, as the original or the pack has them. If it
  succeeds, all of them have been written, and then the target has been synced.
- Where the program hands the system a long write in pieces, each starts on a block boundary, and
  ends on one or where the write does.

These hold of packs (src/pack_promises.stet):

- The bytes that are made for a pack have exactly the form above, with the plan's writes and the
  original's bytes. Saving them is only tested.
- A pack is only accepted if all of it has that form, with the right CRC, and its writes are in
  order, aligned and inside SIZE. No target is made or written from a pack until it has been
  accepted.
- If a pack that this program saved is accepted, it gives the same header and the same writes, and
  each byte that's written from it is the original's.
- Such a pack is never accepted once it has been cut short, added to, or had any one byte changed.

## What's checked at run time

Each run checks that the holes are in order and inside the file, that the scan's parts follow one
another to the end of the file, and that the runs that are planned are in order and inside the file.

It checks that an existing target still has its name and its size, before the first write and after
the last sync. Before a new one gets its name, it checks that one's size, and that FILE's size and
modification time haven't changed.

## What's only tested

These have tests, but no proof:

- The steps add up to a whole copy. The tests pack files, restore them and compare them.
- The command line is read rightly, and the files that are read and written are the ones that it
  names.
- The exit codes are as above, and a failure doesn't exit with 0.
- The scan is given all of the file's own bytes, and what the system calls a hole holds zeros.
  Dividing the file and reading each part are proved, but putting those together isn't. The tests
  compare whole files with a plain scan.
- A run warns of holes that can't be looked for.
- The printed rows, their digits and the map's totals are right.
- A good target or a good pack is accepted.
- PACK is refused if it's the original or isn't a regular file.
- A run is refused if FILE is a hidden file that it would remove.
- No file may be standard output or standard error.
- The target's name is synced.
- A pack appears whole or not at all, and a new target replaces no file and keeps its holes. A
  failure to make either leaves nothing, and the next run removes what killed ones left.
- Copying, packing and making a target cope with crashes, power cuts, disk errors and two runs at
  once. The tests also change the original or the pack during a run, and take away the target's name
  or its size.

The limits in package.stet, which are enforced at run time, let the program write no file but the
target, the pack that it saves, and their hidden files. src/holes.c asks the system where the holes
are, from a sandbox where it can write no file.

## Working on the program

Start at the top of src/main.stet, which says which module does each job. A module's tests are
beside it, those of whole commands are in src/commands/, and the scripts in test/ try the built
program. NOTES.md has the rules that must always hold, and the finer ones that this page leaves out.
