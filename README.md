# Blank Region Mapper

`blankmap` finds the long runs of filler in a binary file, and plans the cheapest aligned writes that
reproduce the rest. It prints the map and the plan, and can carry the plan out on a prefilled file.

Build it with `stet build -o tmp/blankmap`, which needs a C compiler. The folder blankmap.foreign has
to stay beside the program. Then try:

```sh
cd tmp
truncate -s 1M disk.img copy.img
printf boot | dd of=disk.img conv=notrunc status=none
printf index | dd of=disk.img bs=1 seek=10000 conv=notrunc status=none
printf record | dd of=disk.img bs=1 seek=500000 conv=notrunc status=none
./blankmap disk.img --apply copy.img
cmp disk.img copy.img
```

```text
# Map of 1048576 bytes, with runs of 0x00 of at least 4096 bytes
#         start      end    bytes
data          0        4        4
filler        4    10000     9996
data      10000    10005        5
filler    10005   500000   489995
data     500000   500006        6
filler   500006  1048576   548570
# 3 runs, 1048561 bytes

# Plan for blocks of 4096 bytes, at 16384 per write and 1 per byte
#         start      end    bytes
write         0    10005    10005
write    499712   500006      294
# 2 writes, 10299 bytes, cost 43067 (the whole file would cost 1064960)
# Applied
```

A row covers the bytes from `start` up to, but not including, `end`. The first gap is written
through, since skipping it would save 8188 and add a write that costs 16384.

| Option | Default | Meaning |
|-|-|-|
| `-f`, `--filler` | 0 | The filler byte, as in `255` or `0xff` |
| `-m`, `--min-run` | 4K | The shortest run that the map shows. It doesn't affect the plan |
| `-b`, `--block-size` | 4K | Every write starts at a multiple of this. K, M and G are powers of 1024 |
| `-w`, `--write-cost` | 16384 | The cost of each write: a whole number, in any unit |
| `-c`, `--byte-cost` | 1 | The cost of each byte written, in the same unit. For a fraction, scale up both costs |
| `--apply TARGET` | | Carry out the plan on TARGET, and sync it. Without this, nothing is written |
| `--trust-target` | | Don't read the target's gaps to check that they hold the filler |

A target is refused, and left as it was, if it's missing, is the original, has another size, or has
anything but filler where the plan doesn't write. The exit code is 0 for success, 1 for a refusal or
a file error, and 2 for a bad command line. After a crash or a disk error, the target may be partly
written, and running the command again finishes it.

On four cores, with the files in the page cache:

| File | Mapped | Applied to a fresh target |
|-|-|-|
| A sparse 64 GiB image with 600 MB of data | 0.05 s, 5 MB | 0.33 s, 13 MB |
| An 8 GiB flash image that's nine tenths 0xff | 0.47 s, 6 MB | 1.4 s, 12 MB |
| 4 GiB of short records, for 13 million rows and 3 million writes | 0.53 s, 28 MB | 5.4 s, 29 MB |

A sparse file's holes aren't read. Memory grows by a few bytes for each run that's shown or skipped,
and a file with a run every few bytes can take up to about 130 MB more on each core. `--apply` also
holds 1 MiB on each core, or one block if that's larger.

## What's proved

A plan is made in stages, each from a batch of the file's runs. Given those runs, and where the
stage begins:

- Every planned write starts on a block boundary and stays in the file. A long write is sent to the
  target in pieces, and that each of those starts on a boundary is checked on every call.
- Every byte in the stage is either written or in a run of filler. The last stage ends with the
  file.
- Writing through any gap in the plan would raise the cost.
- If the filler in a run, up to the last block boundary in it, costs more than a write, then none of
  that filler is written.

## What's only tested

- Finding the runs. The vector scan, the skipping of holes, and the joining of runs across buffers
  and cores are compared with a plain scan. That a stage's runs are in order and inside the file is
  checked on every call.
- That the runs are unpacked as they were stored, and that each stage begins where the one before
  ended. The stages are compared with a plan that's made all at once.
- That no cheaper plan exists. Plans are compared with a search over every choice of writes.
- The printed rows and costs, the refusals, and that the copy is exact. Copying is also tried with
  crashes, power cuts, disk errors, two runs at once, and an original that changes meanwhile.

The limits in package.stet, which are enforced at run time, let the program write no file but the
target. src/holes.c asks the system where the holes are, from a sandbox where it can write no file.
