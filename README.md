# Blank Region Mapper

`blankmap` finds the long runs of filler in a binary file, and plans the cheapest aligned writes
that reproduce the rest. It prints the map and the plan, and can carry the plan out on a prefilled
file. It can also save the plan and its data as a pack, which restores the file anywhere.

Build it with `stet build -o tmp/blankmap`, which needs a C compiler. The folder blankmap.foreign
has to stay beside the program. Then try:

```sh
cd tmp
truncate -s 1M disk.img copy.img
printf boot | dd of=disk.img conv=notrunc status=none
printf index | dd of=disk.img bs=1 seek=10000 conv=notrunc status=none
printf record | dd of=disk.img bs=1 seek=500000 conv=notrunc status=none
./blankmap disk.img --apply copy.img
cmp disk.img copy.img
```

```text
# Map of 1048576 bytes, with runs of 0x00 of at least 4096 bytes
#         start      end    bytes
data          0        4        4
filler        4    10000     9996
data      10000    10005        5
filler    10005   500000   489995
data     500000   500006        6
filler   500006  1048576   548570
# 3 runs, 1048561 bytes

# Plan for blocks of 4096 bytes, at 16384 per write and 1 per byte
#         start      end    bytes
write         0    10005    10005
write    499712   500006      294
# 2 writes, 10299 bytes, cost 43067 (the whole file would cost 1064960)
# Applied
```

A row covers the bytes from `start` up to, but not including, `end`. The first gap is written
through, since skipping it would save 8188 and add a write that costs 16384.

| Option | Default | Meaning |
|-|-|-|
| `-f`, `--filler` | 0 | The filler byte, as in `255` or `0xff` |
| `-m`, `--min-run` | 4K | The shortest run that the map shows. It doesn't affect the plan |
| `-b`, `--block-size` | 4K | Every write starts at a multiple of this. K, M and G are powers of 1024 |
| `--whole-blocks` | | End every write on a block boundary too, or at the end of the file |
| `-w`, `--write-cost` | 16384 | The cost of each write: a whole number, in any unit |
| `-c`, `--byte-cost` | 1 | The cost of each byte written, in the same unit. For a fraction, scale up both costs |
| `--apply TARGET` | | Carry out the plan on TARGET, and sync it. Without this or `--pack`, nothing is written |
| `--trust-target` | | Don't read the target's gaps to check that they hold the filler |
| `--create` | | With `--apply`, make TARGET if it's missing, full of filler. Zeros are left as holes |
| `--pack PACK` | | Save the plan and its data in PACK. It can't be used with `--apply` or `--from-pack` |
| `--from-pack` | | FILE is a pack: check all of it, and take its plan as it is. It can't be used with `-f`, `-m`, `-b`, `-w`, `-c` or `--whole-blocks` |

A target is refused, and left as it was, if it's the original or the pack, has another size than the
original, has anything but filler where the plan doesn't write, or is missing without `--create`.
None of the files may be standard output or standard error. If one is standard error, the run is
refused silently, since a message would damage that file. **A bad command line is still reported
there, because its files aren't known,** and so is a program that can't start.

The exit code is 0 for success, 1 for a refusal or a file error, and 2 for a bad command line or a
program that can't start. It's 141 if the output's reader has gone, and 101 for a panic, as when the
process that finds holes is killed. After a crash or a disk error, an existing target may be partly
written, and running the command again finishes it, as long as its filler had reached the disk. A
target that `--create` makes is either absent or a complete copy, whenever the run stops.

## Whole blocks

A write usually stops at its last byte of data. For a device that takes only whole blocks,
`--whole-blocks` carries it on to the end of that block, with the original's own bytes, or to the
end of the file if that comes first. The map stays the same, and the plan above becomes:

```text
write         0    12288    12288
write    499712   503808     4096
# 2 writes, 16384 bytes, cost 49152 (the whole file would cost 1064960)
```

The added bytes are counted, applied and packed like any others, so a target needn't hold filler
there. They also shorten the gap after them. If what's left no longer pays for another write, it's
written through, so the plan can have fewer writes than without the option. A pack doesn't record
the option, but has the longer writes.

## Packs

```sh
./blankmap disk.img --pack disk.pack
./blankmap disk.pack --from-pack --apply restored.img --create
cmp disk.img restored.img
```

A pack holds exactly:
1. The line `blankmap-pack 1 SIZE FILLER BLOCK WRITE_COST BYTE_COST`, where SIZE is the original's.
2. For each write of the plan, the line `START END`, the write's bytes, and a newline.
3. The line `end CRC`, with gzip's CRC-32 of everything before that line, in eight lowercase hex
   digits.

The other numbers are decimal, without leading zeros, and fields have one space between them.

A pack is refused as damaged, before any target is made or written, if it departs from that form,
has the wrong CRC, has a SIZE over 64P or a value that its option would refuse, or has a write
that's empty, out of order, overlapping, off a block boundary or past SIZE. Writes may touch. The
CRC catches accidents, and not forgery.

`--pack` replaces a file of that name, unless it's the original or isn't a regular file. `--create`
never replaces, resizes or refills one. Each works in a hidden file beside the name, which only gets
that name once it's whole and on disk. A failure removes the hidden file. A run that's killed, even
by Ctrl-C, may leave it until the next run that makes that name. Runs that make one name take turns,
so however many were killed, the next leaves no hidden file. That run is refused if FILE is the
hidden file, or a symbolic link to it. To save what it holds, give the pack or the target another
name.

**A new pack or target gets the usual mode less the umask, even if the original is private.** So
others may be able to read its data. To prevent that, run `umask 077` first.

## Speed and memory

On four cores, with the files in the page cache:

| File | Mapped | Applied to a fresh target |
|-|-|-|
| A sparse 64 GiB image with 600 MB of data | 0.05 s, 5 MB | 0.33 s, 13 MB |
| An 8 GiB flash image that's nine tenths 0xff | 0.47 s, 6 MB | 1.4 s, 12 MB |
| 4 GiB of short records, for 13 million rows and 3 million writes | 0.53 s, 28 MB | 5.4 s, 29 MB |

With 28 GiB of data, on a machine with 24 GiB of memory, packing took 37 s, checking the pack 18 s,
and restoring it 45 s, each in 13 MB.

A sparse file's holes aren't read, except within 64 KiB of where data begins, or if they can't be
looked for. The search runs in a sandbox, which can't open:

- **Another user's private file, or one in their private folder, even when you're root.** That's
  usual for a virtual machine's disk. To make it quick, run `blankmap` as the file's owner.
- A file under /dev (even /dev/shm) or /proc, or one whose name isn't UTF-8.
- A target that another run made after this one began.

Such a file is read in full, which takes about 15 s for 64 GiB. If it has 1 GiB or more, a line on
standard error warns of that first. The output and the exit code are the same.

Memory grows by a few bytes for each run that's shown or skipped, or each write in a pack that's
read. A file with a run every few bytes can take up to about 130 MB more on each core. `--apply`
also holds 1 MiB on each core, or one block if that's larger, and up to 4 MB of waiting writes. With
`--whole-blocks`, one byte of data is enough to need all of its block in memory.

## What's proved

These rules are proved of the program's steps. That the steps add up to a whole copy is only tested,
as are the other jobs under "What's only tested". The proofs take it that no other program changes a
file while it's read, and that Stet's library runs jobs on several cores as a plain loop would. They
don't rule out a panic.

The map and the plan (src/promises.stet), for the bytes that were scanned and the filler, sizes,
costs and `--whole-blocks` in the options:

- The map's runs are the ones that a plain byte-by-byte scan finds (src/plain.stet).
- The writes start on block boundaries, are in order and inside the file, and cover all the data.
  With `--whole-blocks`, each also ends on a block boundary or at the end of the file.
- Writing through any gap would raise the cost, and no other plan that's aligned in the same way and
  covers the data costs less.
- If bytes cost anything, the filler at the file's ends is skipped: each write has data in its first
  block, and ends with data or, with `--whole-blocks`, has data in its last block.
- The plan's totals are right: its writes, its bytes and the two costs.

Applying a plan, from an original or a pack:

- No file is written without `--apply` or `--pack`.
- An existing target is only written if it's a regular file of the original's size, isn't the file
  that it's copied from, and has been locked. Opening it changes nothing.
- Unless it's trusted, an existing target is first put through the check that it's prefilled. That
  the check refuses a target that isn't prefilled is only tested, though most of its parts are
  proved.
- A new target has the original's size, and is filled, given all of the plan's writes and synced
  before it gets its name. Zeros are left as holes.
- Applying a plan writes only the plan's bytes, as the original or the pack has them. If it
  succeeds, all of them have been written, and then the target has been synced.
- Where a long write is made in pieces, each starts on a block boundary, and ends on one or where
  the write does.

Packs (src/pack_promises.stet):

- The bytes that are made for a pack have exactly the form above, with the plan's writes and the
  original's bytes. Saving them is only tested.
- A pack is only accepted if all of it has that form, with the right CRC, and its writes are in
  order, aligned and inside SIZE. No target is made or written from a pack until it has been
  accepted.
- If a pack that this program saved is accepted, it gives the same header and the same writes, and
  each byte that's written from it is the original's.
- Such a pack is never accepted once it has been cut short, added to, or had any one byte changed.

## What's checked at run time

That the holes are in order and inside the file, that the scan's parts follow one another to the end
of the file, and that the runs that are planned are in order and inside the file.

That an existing target still has its name and its size, before the first write and after the last
sync. That a new one has its size, and that FILE's size and modification time haven't changed,
before it gets its name.

## What's only tested

- That the steps add up to a whole copy. Files are packed, restored and compared.
- Reading the command line, and that the files that are read and written are the ones named there.
- That a target is only made with `--create`, and only trusted with `--trust-target`. The steps
  that open and write it are proved to obey them, but passing the options to those is only tested.
- The exit codes, including that a failure doesn't exit with 0.
- That the scan is given all of the file's own bytes, and that what the system calls a hole holds
  zeros. Dividing the file and reading each part are proved, but putting those together isn't. Whole
  files are compared with a plain scan.
- The warning about holes that can't be looked for.
- The printed text: the rows, the digits and the map's totals.
- That a good target or a good pack is accepted.
- That PACK is refused if it's the original or isn't a regular file.
- That a run is refused if FILE is a hidden file that it would remove.
- That no file may be standard output or standard error, and that the target's name is synced.
- That a pack appears whole or not at all, that a new target replaces no file and keeps its holes,
  that a failure to make either leaves nothing, and that the next run removes what killed ones left.
- Copying, packing and making a target with crashes, power cuts, disk errors and two runs at once.
  So are an original or a pack that changes meanwhile, and a target that loses its name or its size.

The limits in package.stet, which are enforced at run time, let the program write no file but the
target, the pack that it saves, and their hidden files. src/holes.c asks the system where the holes
are, from a sandbox where it can write no file.
