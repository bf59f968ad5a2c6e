# Reviews

## 2027-01-07, at 398da8a

**No bug found.**

### What was tried
- About 10,000 random runs against a separate model of the format: one to three workloads, every
  block size and scheme, odd inline capacities and devices up to 64PiB, each with and without
  `--round`. The winner's days, records, blocks, shortages, rounding and totals of bytes all agreed.
  Over 7,000 of the runs built a volume, and none was a mismatch.
- Odd counts for `--round`, a tie between `fitted` and the same number, and README.md's examples.
- Workloads from pipes, links, `./-`, names that aren't UTF-8, a file cut short, and the program's
  own report.
- The largest day, file and device, 5,000 nested folders, and a root folder built at full size until
  its pointers ran out, after 54,955,394 days. That took 20 s, and no other run that was timed took
  more than 6 s.
- Builds with just the `--memory` that the program asked for. The worst went 6% over it.

### For the owner to decide
The program does each of these as README.md or NOTES.md says, but a user could be hurt by it.

1. **Should the promise allow for files arriving in another order?** It assumes the order of the
   workload's lines, and a fitted volume has almost nothing to spare. On `--device 1GB`, the lines
   `1000 files name 119 size 20` and `1000 files name 55 size 20` are promised 3,113 days. If the two
   kinds arrive in turn, the same volume holds 3,048. Only NOTES.md mentions the order. The lab keeps
   its 1,293 days with a spectrum after every six readings.
2. **Should `--round` try the multiple on the other side, or give up a day?** This is NOTES.md's open
   question, and it comes up in ordinary runs. They exit with 0 and recommend the count that's hard
   to copy, and only standard error says why.
   - `examples/lab.txt examples/fast.txt --device 1TB --round 100_000` recommends 235,033,365
     records, for 313 days. The ticket's 235,000,000 holds 312, but 235,100,000 holds all 313.
   - For the lab on each size from 1TB to 40TB, `--round 1_000_000` is refused 13 times, and
     `--round 100_000` never.
   - For `1000 files name 12 size 20` on 4TB, even `--round 1000` is refused, though the volume holds
     over 46 million days.
3. **Should a model hold less than a day?** A day of billions of files can be compared, but not
   built. `5_000_000_000 files name 20 size 100` on 1PB exits with 3, and asks for 1,438,549MiB.
4. **Should the report say which resource goes first within the last day?** SPEC.md asks which runs
   out first. `examples/lab.txt --device 6GB --records 410_000` "runs out of records and blocks", with
   98.8% of its records used and 52.9% of its blocks.

## 2027-01-08, at 48d2b19

**Two bugs found,** both on very large inputs. Neither makes a figure in the report wrong.

### Bugs
1. **`--memory` doesn't bound a run whose workloads have many lines.** This is a month of days, each
   about as large as the lab's and listed a file to a line:

       for n in $(seq 30); do seq -f '1 file name 20 size %.0f' 400000 > day$n; done
       /usr/bin/time -f %MKiB tmp/advisor day* --device 4TB --memory 108MiB

   - Right: it stays at about 108MiB, or exits with 3 and names the memory that would do. NOTES.md
     says that `--memory` "bounds the whole run", as the ticket for several workloads did (b6087be).
     README.md and `--help` speak only of the build.
   - Seen: it peaks at 403MiB, and exits with 0 and no warning. 108MiB is just what the program asks
     for when these files are given `--memory 1`, and that run takes 343MiB. `day1` alone takes 103MiB.
   - With the default of 1GiB and `--device 7TB`, it peaks at 1,177MiB, and `day1` alone at 834MiB.
2. **Thousands of values for one option take minutes, unless `--all` is given.** This is minor, since
   few would try so many. It looks for the best multiple of 100,000 records, up to a billion:

       tmp/advisor examples/lab.txt --device 4TB --no-build \
         $(seq -f '--records %.0f' 100000 100000 1000000000)

   - Right: a few seconds. With `--all`, it compares the same 1,736,455 candidates, and prints every
     one, in 1.8 s.
   - Seen: 99 s. 5,000 values take 25 s, and 1,000 take 0.5 s.

### What was tried
- About 22,000 random runs of one to four workloads, watching peak memory, time and the exit code.
  They built over 16,000 volumes, with no panic or mismatch, and none took more than 7 s. Where one
  asked for under 600MiB, it was run again with that, and always built. The worst went about 40% over
  `--memory`, with four workloads and 34MiB. Tens of pairs at 1GiB all stayed under it.
- The 16 given cases, which all match, and a full-size build with block numbers past 2^32.
- A pipe and a FIFO that stall for two minutes, a reader that stalls, and closed or full streams.
- Different files whose names look alike: in Latin-1, with accents composed or not, through a link
  and `..`, and `-` beside `./-`. Also one input under two names, and a name with a line break.
- A workload of a million lines, every inline capacity from 0 to 4,064, and options given twice.

### For the owner to decide
The last review's four questions are still open. These are new, and none breaks a written rule.

1. **Should the usual inline capacities include the workload's own file sizes?** They only fill
   records whose sizes are powers of two, and the report doesn't hint at what that costs. On 4TB,
   `100_000 files name 20 size 100` is recommended a format that holds 140,223 days. With
   `--inline 100` it holds 247,857, which is 76% more. The lab gains nothing this way.
2. **Should a build be refused on an estimate that's twice what it takes?**
   `100 files name 9 size 1GB` with `--device 2TB --block-size 512 --pointers indirect` exits with 3,
   and asks for 1,840MiB. Given that, it takes 900MiB, so the default would have done.
3. **Should a second `--device` be refused?** Four other options are repeated to compare values, but
   `--device 4TB --device 1TB` answers for 1TB alone, without a warning. The last `--round` wins too.
