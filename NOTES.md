# Notes

## Open questions about the spec
- **Which file system?** The spec names none, so the program has its own format, with the usual
  parts of one. Its figures are exact for that format, and only a guide to ext4 or FAT.
- **Must a volume of billions of files be built?** The spec asks that of the comparison alone. A
  winner that's too large to simulate in memory is built on a smaller device, and the report says so.
- **What is a day of results?** The workload describes one day, and every day is the same. Only
  whole days count, and nothing is ever deleted.
- **Which runs out first, within one day?** If the next day lacks both records and blocks, both are
  named, even with 99% of the records used and 52% of the blocks. Naming one would need the order in
  which a day's files are written, which a workload doesn't give.
- **Should speed count?** Only space is weighed, so small blocks often win, even on a disk with 4 KiB
  sectors that can't use them. The usual block sizes could start at 4 KiB instead.

## Rules that must always hold
1. The block use that was predicted is the use that's measured on the built volume.
2. Data, overhead and free space add up exactly to the size of the device.
3. The recommended candidate holds at least as many days as any other that was tried.
4. A volume never runs out before the day that I was told, and it does run out on that day, of what
   I was told.
5. Comparing candidates takes no longer for billions of files than for a few.
6. I'm never told that a volume was built and checked unless it was.
7. A scale model runs out of what the winner does, or I'm told that it doesn't.

## Other rules that a user would notice
- Of two candidates that hold as many days, the winner has the larger share left, to a billionth,
  of the fuller of its records and blocks. After that, it's the one that was tried first.
- "Pointers" run out when a file or folder is longer than the indirect scheme can describe.
- Where a half wouldn't hold a day, or would run out of something else, a model isn't in proportion.
  It has just what its days take of whatever the winner runs out of, and a day more of the rest.
- A combination that can't be formatted is left out, and isn't counted as tried.
- Twelve candidates or fewer are listed in full, even without `--all`.
- Each day has its own folder in the root, with a name of 10 bytes. It counts among the day's folders.
- A folder's entries are packed in the order of the workload's lines, which can change its blocks.
- Only the lengths of names matter. They aren't checked for whether they could all be different.
- The indirect and chain schemes reach 2^32 blocks. The rest of a larger device is overhead.
- Unused records are overhead, and not free space. "Blocks used" leaves out the bitmaps and tables.
- A workload's lines can end in LF, CR LF or CR.
- A number can have underscores, but no points or commas, since `1.000` could mean two things.
- Percentages are rounded down.
