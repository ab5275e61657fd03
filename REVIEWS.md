# Reviews

## 2027-01-07, at 0cb0a5e

Two small bugs, both about hidden files. I found no wrong map, plan, pack or copy, except while
another program was writing the files, which NOTES.md rules out.

### Tried, on the built program
- About 6,000 random files against a separate model: empty, sparse, preallocated, around the jobs'
  edges, and holding text like a pack's own lines. They had odd and extreme blocks and costs, with
  and without `--whole-blocks`. I compared the map, the plan, the pack's bytes, the copies, and the
  refusals of a stray byte and of a damaged pack.
- A 15 TiB sparse file, 16 GiB preallocated, 1.2 million holes, 1 GiB blocks, and a pack of a pack.
- Links, loops, odd and 255-byte names, pipes, a closed or full output, and an original that's cut
  or replaced during a run.
- Kills at random times, up to 40 runs at once, calls that take 35 s, and failed writes, syncs,
  renames and locks.

### Bugs
1. **If two runs that save one pack are interrupted, a hidden file stays for good.** With 1 GiB of
   random bytes in `big`:

   ```sh
   for i in 1 2; do timeout -s INT 0.4 blankmap big --pack out.pack & done; wait
   blankmap big --pack out.pack
   ls -A
   ```

   The last run should leave no hidden file, since README.md and NOTES.md say that one stays only
   "until the next run that makes that name". It exited with 0, and left 235 MB of the original's
   data in `.out.pack.07b3ecf9fabd18be-2.saving~`. Further runs, one at a time, don't remove such a
   file either. The same happens if only the second of the two is interrupted, and four interrupted
   runs left three files.

2. **An original that's the output's own hidden file is deleted.** It takes an unusual command, as
   from someone who's trying to save what an interrupted run left:

   ```sh
   timeout -s INT 0.4 blankmap big --pack k
   blankmap .k.*.saving~ --pack k
   ```

   The original should still be there, whether or not the run is refused, by rule 5 in NOTES.md.
   The run printed `# Packed`, and the original was gone. Its data was then only in the pack.

### For the owner to decide
- **Another writer can spoil a copy, with exit code 0.** NOTES.md says so, but README.md has no
  plain warning. It needs no trick: a program that kept two counters equal through `mmap` didn't
  change the original's modification time, and the copy had 59 and 727. A write to the target during
  a run wasn't noticed either.
- **Reading holes can be slow, in the cases that README.md names.** A 15 TiB sparse file maps at
  once by its name, but hadn't finished after 100 s as `/dev/stdin`. With one block of data in every
  128 KiB, 64 GiB took 17 s, where reading just the data took 3 s, and 146 GiB took 58 s. Checking a
  restored target of that size took over 100 s.
- **A huge block can exhaust memory.** `-b 64P --whole-blocks --apply`, on a sparse 1 TiB file with
  one byte of data, ended with exit code 102, which README.md doesn't list.
- **A pack's SIZE is trusted.** With `--create`, a hand-made pack of 57 bytes wrote 2 GiB of filler,
  and could ask for the whole disk.
- **Standard error isn't checked as standard output is.** `blankmap in >> in 2>&1` is refused, but
  the refusal's message is added to the original.
- **Very tight limits give a panic.** Under `ulimit -f 100` or `ulimit -n 14`, even a map exits with
  101 and "too many open files". A panic during `--pack` leaves its hidden file until the next run.
