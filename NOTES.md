# Notes

## Open questions
None.

## Rules that must always hold
1. Following the plan on a prefilled file gives me the original, byte for byte. So does a pack,
   applied to a prefilled or newly made target.
2. Every write starts on a block boundary. With `--whole-blocks`, every write also ends on one, or
   at the end of the file.
3. A gap is skipped only when that lowers the stated cost, and no cheaper plan keeps rules 1 and 2.
   But a plan that's read from a pack is taken as it is.
4. The runs in the map are the ones that a plain byte-by-byte scan finds.
5. My original is never changed or removed, and neither is a pack that's being read or a target
   that's refused. No message goes into one, unless the command line is bad or the run can't start.
6. If the command exits with 0 after applying a plan or making a pack, that's on disk. If I
   interrupt a run at any point, even while it's making the target, the same command finishes the
   job.
7. A pack that has been cut short, added to, or had any one byte changed is refused before a target
   is made or written.
8. Whenever a run stops, a target that `--create` makes is either absent or a complete copy, and
   there's never part of a pack under the name that I gave.

## Other rules
- Nothing else may write the original, the pack or the target during a run. Some such writes aren't
  noticed, and give a wrong copy with exit code 0: one to the original or the pack that keeps its
  size and its modification time, and one to the target that keeps its name and its size.
- Without `--whole-blocks`, only the start of a write is aligned. It ends at the last byte that it
  needs, and not at the end of that block.
- With `--whole-blocks`, a gap is judged by what's left of it after the added bytes, for rule 3.
  If that no longer pays for a write, it's written through, so the plan can have fewer writes.
- A pack doesn't record `--whole-blocks`, but its writes have the added bytes.
- A target's gaps are read first, to check that it's prefilled, unless it's trusted or this run made
  it.
- `--apply` makes exactly the plan's writes, even across gaps of less than a page.
- `--apply` holds a whole block in memory, so that it can hand the system aligned pieces. Making or
  checking a pack doesn't. With blocks of 2 GiB or more, the system splits a write, so its later
  pieces can start off a block boundary. The plan and the copy are still right.
- Holes are found in a sandbox. A file that it can't open isn't refused, but is read in full. On a
  kernel that can't confine it, such as gVisor's, the program only starts with
  STET_SANDBOX=platform.
- There's no warning about holes where they wouldn't save any reading: for a pack, a trusted target,
  or a target whose filler isn't zero.
- The target and the folder that it's named in are synced. A folder above that isn't, nor is the one
  that a link leads to.
- A tie in cost is written through. The filler at a file's ends counts as a gap too, so with a byte
  cost of 0, a file that has any data is one write from end to end.
- A `data` row is whatever lies between long runs, so it can hold short runs, or be one.
- The original, the pack and the target have to be regular files, and not pipes or devices.
- If the size or modification time of the original, or of the pack that's being read, changes during
  a run, the command fails, and saves no pack and no new target. An existing target may have been
  written by then, and may need to be prefilled again.
- If the target, or the hidden file that it's made in, is moved, replaced, removed or given another
  size during a run, the command fails.
- A long write is carried out in pieces of about 1 MiB, or of one block if that's larger. The plan's
  cost counts it once.
- The writes may reach the target in any order.
- A second run on the same target waits for the first, and for any other program that has an flock
  on it. While the first is making it, a run with `--create` waits, and one without finds no file.
- If an option is given twice, the last one counts, even for `--apply` and `--pack`.
- If standard error is a terminal, a run that names it is refused with a message.
- With `--apply`, nothing is printed until the copy is on disk.
- With `--trust-target`, whatever the target has in the gaps stays there.
- If PACK is a symbolic link, the file that it leads to is replaced or made, and the link stays. A
  pack that replaces a file keeps that file's mode.
- A new pack or target gets the usual mode less the umask, even if the original is private.
- A run that's killed, even by Ctrl-C, may leave its hidden file, which can be as large as what it
  was making, until the next run that makes that name.
- Runs that make one name take turns, whether it's a pack or a target. But if its hidden file can't
  be removed, or was left on a disk with no locks, a pack is saved through a numbered one instead,
  without waiting, and a line on standard error says what's in the way.
- Numbered hidden files, which earlier versions also left, are removed too unless they're in use.
  So they're refused as FILE in the same way. One that follows 16 unused numbers isn't found.
- A pack can't be saved under /dev, except in /dev/shm.
- An original or a pack that's only another hard link to a hidden file isn't refused, since it keeps
  the name that I gave.
- `--create` makes no folder, and refuses a link that leads nowhere.
- If another program makes the target while `--create` is making it, that file is treated as any
  existing target is.
- If a new target's name can't be synced, the command fails, but the complete copy stays.
