# Notes

## Open questions about the spec
There are none.

## Rules that must always hold
1. For every workload, the use that was predicted is the use that's measured on the built volume.
2. For every workload, data, overhead and free space add up exactly to the size of the device.
3. No candidate that was tried could promise more days than the recommended one, rounded or not.
4. A volume that's filled with one workload never runs out before the day that I was told, and it
   does run out on that day, of what I was told.
5. Whichever of my workloads each day turns out to be, in any order, the recommended volume holds at
   least the days that I was promised.
6. The record count that I'm told to use is the one that's reported on and built.
7. I'm never told that a volume was built and checked unless it was.
8. A scale model runs out of what the winner does, or I'm told that it doesn't.
9. Comparing and reporting take no longer for billions of files than for a few. Their time grows
   about in proportion to the number of workloads, and to the number of candidates.
10. Building never takes my run's peak above `--memory` plus a tenth plus 32MiB, or above what reading
    and comparing alone took, if that's more. A very long command line may shrink the models for this.
11. No value that I give for an option is silently replaced by a later one.

## Other rules, which SPEC.md and README.md don't give

### Input
- A workload's lines can end in LF, CR LF or CR.
- A count is at most 2^56. A number can have underscores, but no points or commas, since `1.000`
  could mean two things.
- Only the lengths of names matter. They aren't checked for whether they could all be different.
- `-` twice is refused before anything is read. Any other workload may be repeated: it's read once,
  but it's reported, built and counted against `--memory` each time.
- The first workload that's unreadable, empty or malformed ends the run, and no report is printed.
  The message gives the line, if there is one.
- The report and the messages name several workloads as they were typed, in the order given. A lone
  one is named only if it can't be read.

### The format
- Each day has its own folder in the root, with a name of 10 bytes. It counts among the day's folders.
- The indirect and chain schemes reach 2^32 blocks. The rest of a larger device is overhead.
- Unused records are overhead, and not free space. "Blocks used" leaves out the bitmaps and tables.

### Comparing and recommending
- A combination that can't be formatted is left out, and isn't counted as tried.
- With several workloads, `fitted` is the count for a day with the most records of any and the most
  blocks of any.
- Of two candidates that hold as many days, the winner has the larger share left, to a billionth,
  of the fuller of its records and blocks. After that, it's the one that was tried first.
- Twelve candidates or fewer are listed in full, even without `--all`.
- A day that lacks two resources names both, even at 99% of the records and 52% of the blocks.
- Percentages are rounded down.
- `--round` comes after the comparison, so the candidates and each workload's best alone aren't
  rounded. It keeps the days of any mix, but a workload that lasts longer alone may gain or lose
  some. If the nearest multiple is 0, can't be formatted or costs a day, the one on the other side
  isn't tried, and the report and the exit code are as they'd be without `--round`.

### Building
- What the input holds of `--memory` is estimated from its lines, its arguments and the workloads'
  full paths, so the same command on the same files gets the same models and asks for the same
  memory. Candidates hold none. The first 14MiB of the command line, and 12MiB of the rest, come out
  of rule 10's margin. So each build has all of `--memory` with 10,000 lines in all, 10,000 options
  and full paths of 100 bytes, or with a short workload and 60,000 options.
- Where a half wouldn't hold a day, or would run out of something else, a model isn't in proportion.
  It has just what its days take of whatever the winner runs out of, and a day more of the rest.
- A build that fails gets a line on standard error, and no heading. After one that's too large, the
  other workloads are still built. A mismatch ends the run with 4, even after a 3.
