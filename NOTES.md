# Notes

## Open questions
- SPEC.md aligns only the start of a write. So a write ends at the last byte that it needs, which is
  cheapest, and not at the end of that block. A device that takes only whole blocks would need the
  ends rounded up too.
- SPEC.md doesn't say what happens if the target isn't really prefilled. Writing the plan would then
  leave a wrong copy that looks finished, so the target is checked first, at the price of reading
  the gaps once.
- `--apply` makes exactly the plan's writes, even across gaps of less than a page, which the system
  sends to the disk anyway. Writing through those would about halve the time for a file of short
  records, but it wouldn't be the plan that was printed, so it isn't done.
- Holes are found by a few lines of C, in a sandbox. No file is refused for that, but one that's
  under /dev or /proc, such as /dev/stdin or a file in /dev/shm, is read in full, holes and all. And
  on a kernel that can't confine it, such as gVisor's, the program only starts with
  STET_SANDBOX=platform. Trusting the C code would mend both, but then nothing would keep it from
  changing the original.
- SPEC.md doesn't say whether other programs may be writing the files. Some such writes aren't
  noticed, and give a wrong copy with exit code 0: one to the original that keeps its size and its
  modification time, as a write through a memory mapping can, and one to the target that keeps its
  name and its size. Comparing the two files at the end would find them, at the price of reading
  both again. For now, nothing else may write either file during a run.
- So that every piece of a write is aligned, `--apply` holds a whole block in memory, which is up to
  4 GiB with `-b 4G`. Cutting a huge block into pieces would bound that, but they wouldn't be
  aligned.
- The target and the folder that it's named in are synced. A folder above that isn't, nor is the one
  that a link leads to, so if those are new, some file systems could lose the copy in a power cut.
  Syncing them all would need the right to edit more than the target.

## Rules that must always hold
1. Following the plan on a prefilled file gives me the original, byte for byte.
2. Every write starts on a block boundary.
3. A gap is skipped only when that lowers the stated cost, and no cheaper plan exists.
4. The runs in the map are the ones that a plain byte-by-byte scan finds.
5. My original is never changed, and neither is a target that's refused.
6. If the command exits with 0 after applying a plan, the copy is on disk. If it was interrupted,
   running it again finishes the copy.

## Other rules
- A tie in cost is written through. The filler at a file's ends counts as a gap too, so with a byte
  cost of 0, a file that has any data is one write from end to end.
- A `data` row is whatever lies between long runs, so it can hold short runs, or be one.
- The original and the target have to be regular files, and not pipes or devices.
- If the original's size or modification time changes during a run, the command fails. The target
  may have been written by then, and may need to be prefilled again.
- If the target is moved, replaced, removed or given another size during a run, the command fails.
- A long write is carried out in pieces of about 1 MiB, or of one block if that's larger. The plan's
  cost counts it once.
- The writes may reach the target in any order.
- A second run on the same target waits for the first, and for any other program that has an flock
  on it.
- If an option is given twice, the last one counts, even for `--apply`.
- With `--apply`, nothing is printed until the copy is on disk.
- With `--trust-target`, whatever the target has in the gaps stays there.
