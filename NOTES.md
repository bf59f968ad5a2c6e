# Notes

## Open questions about the spec
- Is it right that a megabyte or more of options and paths can shrink the models, even with at most
  10,000 lines and 10,000 candidates? Such runs are meant to have all of `--memory` for each build,
  but those can't be freed, and would break rule 10. For now, rule 10 wins.

## Rules that must always hold
1. For every workload, the use that was predicted is the use that's measured on the built volume.
2. For every workload, data, overhead and free space add up exactly to the size of the device.
3. No candidate that was tried could promise more days than the recommended one, rounded or not.
4. A volume that's filled with one workload never runs out before the day that I was told, and it
   does run out on that day, of what I was told.
5. Comparing candidates takes no longer for billions of files than for a few. Its time may grow in
   proportion to the number of workloads.
6. I'm never told that a volume was built and checked unless it was.
7. A scale model runs out of what the winner does, or I'm told that it doesn't.
8. Whichever of my workloads each day turns out to be, in any order, the recommended volume holds at
   least the days that I was promised.
9. The record count that I'm told to use is the one that's reported on and built.
10. Building never takes my run's peak above `--memory` plus a tenth plus 32MiB, or above what reading
    and comparing alone took, if that's more.
11. The time to compare and report grows about in proportion to the number of candidates.
12. No value that I give for an option is silently replaced by a later one.

## Other rules that a user would notice
- The figures are for the program's own format, and only a guide to ext4 or FAT.
- A scale model is enough for a winner that's too large to build, so long as the report says so.
- Each workload is a day that might happen. Only whole days count, and nothing is ever deleted.
- A day that lacks two resources names both, even at 99% of the records and 52% of the blocks.
- Only space is weighed, and not speed, and the usual block sizes start at 512.
- A candidate is one layout and one record count for all the workloads. Its days are the fewest that
  it holds of any. Its "used" and "blocks used" are each the most that any has used after those days,
  and it "runs out of" everything that any lacks on the next.
- `fitted` is the count for a day with the most records of any workload and the most blocks of any.
- `--round` takes a winner that came from `fitted` to the nearest multiple, and a half goes up. It's
  done after the comparison, so the candidates and each workload's best alone aren't rounded.
- If that multiple is 0, can't be formatted or would promise fewer days, the report and the exit code
  are as they'd be without `--round`, and a line on standard error says why. The multiple on the
  other side isn't tried.
- Rounding keeps the days of any mix. A workload that lasts longer alone may gain or lose some.
- Several workloads are each named as typed, in the order given. A lone one isn't named, unless it
  can't be read.
- Workloads are built one at a time, each with the winner's layout and record count, and with all of
  `--memory` that the workloads and the command line don't hold.
- What they hold is estimated from the lines, the arguments and the workloads' full paths, so the
  same command on the same files gets the same models and asks for the same memory. A name that's
  repeated counts each time.
- The first 14MiB of the command line, and 12MiB of the rest that's held, come out of the margin. So
  each build has all of `--memory` with 10,000 lines in all, 10,000 options and full paths of 100
  bytes, or with a short workload and 60,000 options.
- Candidates are dropped before the builds, and take nothing from them.
- A workload that's too large to build gets no heading. Standard error names it and the memory that
  would do, the others are still built, and the exit code is 3.
- A mismatch gets no heading either. It names its workload and ends the run with 4, even after a 3.
- The first workload that's unreadable, empty or malformed is named, with the line if there is one,
  and nothing is printed.
- `-` twice is refused before anything is read. Any other name may be repeated: it's read once, and
  reported and built each time.
- Of two candidates that hold as many days, the winner has the larger share left, to a billionth,
  of the fuller of its records and blocks. After that, it's the one that was tried first.
- "Pointers" run out when a file or folder is longer than the indirect scheme can describe.
- Where a half wouldn't hold a day, or would run out of something else, a model isn't in proportion.
  It has just what its days take of whatever the winner runs out of, and a day more of the rest.
- A combination that can't be formatted is left out, and isn't counted as tried.
- Twelve candidates or fewer are listed in full, even without `--all`.
- Each day has its own folder in the root, with a name of 10 bytes. It counts among the day's folders.
- A folder's entries are packed in the order of the workload's lines, which can change its blocks.
- Only the lengths of names matter. They aren't checked for whether they could all be different.
- The indirect and chain schemes reach 2^32 blocks. The rest of a larger device is overhead.
- Unused records are overhead, and not free space. "Blocks used" leaves out the bitmaps and tables.
- A workload's lines can end in LF, CR LF or CR.
- A number can have underscores, but no points or commas, since `1.000` could mean two things.
- A count is at most 2^56, in `--round` as elsewhere.
- Percentages are rounded down.
