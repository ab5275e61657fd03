# Reviews

## 2027-01-07, at 0cb0a5e

Two small bugs, both about hidden files. I found no wrong map, plan, pack or copy, except while
another program was writing the files, which NOTES.md rules out.

### Tried, on the built program
- About 6,000 random files against a separate model: empty, sparse, preallocated, around the jobs'
  edges, and holding text like a pack's own lines. They had odd and extreme blocks and costs, with
  and without `--whole-blocks`. I compared the map, the plan, the pack's bytes, the copies, and the
  refusals of a stray byte and of a damaged pack.
- A 15 TiB sparse file, 16 GiB preallocated, 1.2 million holes, 1 GiB blocks, and a pack of a pack.
- Links, loops, odd and 255-byte names, pipes, a closed or full output, and an original that's cut
  or replaced during a run.
- Kills at random times, up to 40 runs at once, calls that take 35 s, and failed writes, syncs,
  renames and locks.

### Bugs
1. **If two runs that save one pack are interrupted, a hidden file stays for good.** With 1 GiB of
   random bytes in `big`:

   ```sh
   for i in 1 2; do timeout -s INT 0.4 blankmap big --pack out.pack & done; wait
   blankmap big --pack out.pack
   ls -A
   ```

   The last run should leave no hidden file, since README.md and NOTES.md say that one stays only
   "until the next run that makes that name". It exited with 0, and left 235 MB of the original's
   data in `.out.pack.07b3ecf9fabd18be-2.saving~`. Further runs, one at a time, don't remove such a
   file either. The same happens if only the second of the two is interrupted, and four interrupted
   runs left three files.

2. **An original that's the output's own hidden file is deleted.** It takes an unusual command, as
   from someone who's trying to save what an interrupted run left:

   ```sh
   timeout -s INT 0.4 blankmap big --pack k
   blankmap .k.*.saving~ --pack k
   ```

   The original should still be there, whether or not the run is refused, by rule 5 in NOTES.md.
   The run printed `# Packed`, and the original was gone. Its data was then only in the pack.

### For the owner to decide
- **Another writer can spoil a copy, with exit code 0.** NOTES.md says so, but README.md has no
  plain warning. It needs no trick: a program that kept two counters equal through `mmap` didn't
  change the original's modification time, and the copy had 59 and 727. A write to the target during
  a run wasn't noticed either.
- **Reading holes can be slow, in the cases that README.md names.** A 15 TiB sparse file maps at
  once by its name, but hadn't finished after 100 s as `/dev/stdin`. With one block of data in every
  128 KiB, 64 GiB took 17 s, where reading just the data took 3 s, and 146 GiB took 58 s. Checking a
  restored target of that size took over 100 s.
- **A huge block can exhaust memory.** `-b 64P --whole-blocks --apply`, on a sparse 1 TiB file with
  one byte of data, ended with exit code 102, which README.md doesn't list.
- **A pack's SIZE is trusted.** With `--create`, a hand-made pack of 57 bytes wrote 2 GiB of filler,
  and could ask for the whole disk.
- **Standard error isn't checked as standard output is.** `blankmap in >> in 2>&1` is refused, but
  the refusal's message is added to the original.
- **Very tight limits give a panic.** Under `ulimit -f 100` or `ulimit -n 14`, even a map exits with
  101 and "too many open files". A panic during `--pack` leaves its hidden file until the next run.

## 2027-01-07, a second review, at 962c00b

The code is the same as in the review above, so I looked where that one didn't. I found two more
bugs: one makes some runs very slow, and the other is small. Neither gives a wrong map, plan, pack
or copy.

### Tried, on the built program
- 5,000 hand-made packs against a separate reader. Most had one field spoiled and the CRC put right.
  They had writes that touch, and counts and sizes at the edges of the batches and buffers.
- 500 originals and targets with punched, zeroed, preallocated, uncached and unsynced `mmap` parts.
- Some 50 odd spellings of options, and some 40 odd paths to the original and its outputs.
- Other users' files, read-only and append-only files and folders, a removed working folder, and
  links, pipes and folders planted under the hidden names.
- Ctrl-Z for 70 s, bursts of signals, closed standard input and error, output that's non-blocking or
  stalled, 1 to 256 cores, and runs of different kinds on one name.
- The system calls for blocks of 3 MiB to 4 GiB, and the time and memory for 537 million runs, 17
  million writes and 400,000 holes.

### Bugs
1. **Run as root on another user's private image, it reads every hole: minutes for milliseconds.**
   That's the usual case for `sudo blankmap` on a virtual machine's disk. As root:

   ```sh
   echo hi > vm.img; truncate -s 1T vm.img; chmod 600 vm.img
   time blankmap vm.img    # 0.007 s
   chown 1000:1000 vm.img
   time blankmap vm.img    # 282 s
   ```

   The second should be as quick as the first. README.md says that holes aren't read except in the
   cases that it lists, and this isn't one of them. NOTES.md allows it for a file that the sandbox
   can't open, but doesn't say that an ordinary, readable file can be one. The output was right, and
   there was no warning. The same happens to a file of any mode in another user's folder of mode
   750, such as a home folder, and to a target: applying 3 bytes to a sparse 64 GiB one there took
   17 s, against 0.008 s. It also happens if a folder above the working one can't be searched.

2. **With blocks of 2 GiB or more, some writes start off a block boundary.**

   ```sh
   echo hi > in; truncate -s 4G in
   strace -f -s 0 -e trace=pwrite64 blankmap in -b 4G --whole-blocks --create --apply out
   ```

   NOTES.md says that "every piece of a write is aligned", and gives `-b 4G` as its example. So the
   only piece should start at 0, or such a block should be refused. The block was written in three
   pieces, at 0, 2147479552 and 4294959104, with exit code 0. `-b 2G` gave two pieces, and
   `-b 1536M` was fine. The printed plan and the copy were right.

### For the owner to decide
- **An interrupted restore leaves a target that looks finished.** I stopped
  `blankmap p --from-pack --apply t --create` by Ctrl-C after 0.5 s. `t` had its name and its full
  1 GiB, but was wrong from 283 MiB on. The same command finished it, and NOTES.md means this. But
  README.md says that the hidden file "only gets that name once it's whole and on disk", so a user
  or a script could take `t` for a good copy.
- **A run that reads a file doesn't wait for a run that's writing it.** I started
  `blankmap t -f 255 --pack p` as soon as another run had made `t`. It saved a pack of 57 bytes with
  none of the 512 MiB of data, and both exited with 0. NOTES.md rules out other writers, but this
  one was `blankmap`, holding its lock. Started 20 ms later, it failed as it should.
- **Making a pack private during a run is undone.** With an older `p` of mode 644, I ran
  `chmod 600 p` while `--pack p` was working. The new pack had mode 644, with no warning.
- **A second run only waits for a target that's being made if it has `--create` too.** Without
  that, it fails at once with "no such file or folder". NOTES.md says that it waits.
- **In a working folder whose path is about 5,000 bytes long, a relative name is refused,** with
  "access is denied". Neither page says so.
