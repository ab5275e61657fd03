# Notes

## Open questions
None.

## Rules that must always hold
1. Following the plan on a prefilled file gives me the original, byte for byte. So does a pack,
   applied to a prefilled or newly made target.
2. Every write starts on a block boundary. With `--whole-blocks`, every write also ends on one, or
   at the end of the file.
3. A gap is skipped only when that lowers the stated cost, and no cheaper plan keeps rules 1 and 2.
   But a plan that's read from a pack is taken as it is.
4. The runs in the map are the ones that a plain byte-by-byte scan finds.
5. My original is never changed or removed, and neither is a pack that's being read or a target
   that's refused. No message goes into one, unless the command line is bad or the run can't start.
6. If the command exits with 0 after applying a plan or making a pack, that's on disk. If I
   interrupt a run at any point, even while it's making the target, the same command finishes the
   job.
7. A pack that has been cut short, added to, or had any one byte changed is refused before a target
   is made or written.
8. Whenever a run stops, a target that `--create` makes is either absent or a complete copy, and
   there's never part of a pack under the name that I gave.

## Other rules
- A `data` row is whatever lies between long runs, so it can hold short runs, or be one.
- The filler at a file's ends counts as a gap for rule 3, and a tie is written through. So with a
  byte cost of 0, a file that has any data is one write from end to end.
- If an option is given twice, the last one counts, even for `--apply` and `--pack`.
- With `--apply`, nothing is printed until the copy is on disk. The target and the folder that it's
  named in are synced, but not a folder above that, nor the one that a link leads to.
- The writes may reach the target in any order. A long one is carried out in pieces of about 1 MiB,
  or of one block if that's larger, and the plan's cost counts it once.
- The command fails if, during the run, the file that it reads gets another size or modification
  time, or the target or its hidden file is moved, replaced, removed or resized. A change to the
  file that's read leaves no pack and no new target, but an existing target may have been written,
  and may need to be prefilled again.
- A second run on the same target waits for the first, and for any other program that has an flock
  on it. While the first is making it, a run with `--create` waits, and one without finds no file.
- `--create` makes no folder, and refuses a link that leads nowhere. If another program makes the
  target first, that file is treated as any existing target is. If the new name can't be synced, the
  command fails, but the complete copy stays.
- If PACK is a symbolic link, the file that it leads to is replaced or made, and the link stays. A
  pack can't be saved under /dev, except in /dev/shm.
- A name has one hidden file, which can be as large as what's being made. If that can't be removed,
  or was left on a disk with no locks, a pack is saved through a numbered one without waiting, and a
  line on standard error says what's in the way. Numbered ones that aren't in use are removed, and
  refused as FILE, as the first is, but one that follows 16 unused numbers isn't found. A FILE
  that's only another hard link to a hidden file isn't refused.
- There's no warning about holes where they wouldn't save any reading: for a pack, a trusted target,
  or a target whose filler isn't zero.
- If standard error is a terminal, a run that names it is refused with a message.
- On a kernel that can't confine the search for holes, such as gVisor's, the program only starts
  with STET_SANDBOX=platform.
