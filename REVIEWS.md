# Reviews

## 2027-01-07, at 398da8a

**No bug found.**

### What was tried
- About 10,000 random runs against a separate model of the format: one to three workloads, every
  block size and scheme, odd inline capacities and devices up to 64PiB, each with and without
  `--round`. The winner's days, records, blocks, shortages, rounding and totals of bytes all agreed.
  Over 7,000 of the runs built a volume, and none was a mismatch.
- Odd counts for `--round`, a tie between `fitted` and the same number, and README.md's examples.
- Workloads from pipes, links, `./-`, names that aren't UTF-8, a file cut short, and the program's
  own report.
- The largest day, file and device, 5,000 nested folders, and a root folder built at full size until
  its pointers ran out, after 54,955,394 days. That took 20 s, and no other run that was timed took
  more than 6 s.
- Builds with just the `--memory` that the program asked for. The worst went 6% over it.

### For the owner to decide
The program does each of these as README.md or NOTES.md says, but a user could be hurt by it.

1. **Should the promise allow for files arriving in another order?** It assumes the order of the
   workload's lines, and a fitted volume has almost nothing to spare. On `--device 1GB`, the lines
   `1000 files name 119 size 20` and `1000 files name 55 size 20` are promised 3,113 days. If the two
   kinds arrive in turn, the same volume holds 3,048. Only NOTES.md mentions the order. The lab keeps
   its 1,293 days with a spectrum after every six readings.
2. **Should `--round` try the multiple on the other side, or give up a day?** This is NOTES.md's open
   question, and it comes up in ordinary runs. They exit with 0 and recommend the count that's hard
   to copy, and only standard error says why.
   - `examples/lab.txt examples/fast.txt --device 1TB --round 100_000` recommends 235,033,365
     records, for 313 days. The ticket's 235,000,000 holds 312, but 235,100,000 holds all 313.
   - For the lab on each size from 1TB to 40TB, `--round 1_000_000` is refused 13 times, and
     `--round 100_000` never.
   - For `1000 files name 12 size 20` on 4TB, even `--round 1000` is refused, though the volume holds
     over 46 million days.
3. **Should a model hold less than a day?** A day of billions of files can be compared, but not
   built. `5_000_000_000 files name 20 size 100` on 1PB exits with 3, and asks for 1,438,549MiB.
4. **Should the report say which resource goes first within the last day?** SPEC.md asks which runs
   out first. `examples/lab.txt --device 6GB --records 410_000` "runs out of records and blocks", with
   98.8% of its records used and 52.9% of its blocks.
