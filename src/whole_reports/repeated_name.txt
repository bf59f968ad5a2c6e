Each day of small.txt: 200 files, 1 folder, 18,000 bytes
Each day of -: 1 file, 1 folder, 2,000,000,000 bytes
Each day of small.txt: 200 files, 1 folder, 18,000 bytes
Candidates tried: 4

Rank  days  block  inline  pointers  records   used  blocks used  runs out of
1        1   512B       0  extents     1,000  20.2%        66.6%  blocks
2        0   512B       0  indirect    1,000   0.1%         0.0%  pointers
3        0   512B       0  indirect      150   0.6%         0.0%  records and pointers
4        0   512B       0  extents       150   0.6%         0.0%  records

Recommended: 512B blocks, 64-byte records with 0 bytes inline, extents
With 1,000 records, it holds at least 1 day of any mix.

Filled with small.txt:
It holds 4 days. On day 5 it runs out of records.
Records used: 805 of 1,000 (80.5%)
Blocks used: 841 of 5,857,817 (0.0%)
The best for this workload alone holds 4 days.

                                      bytes   share
Data                                 72,000    0.0%
  in blocks                          72,000    0.0%
  inline                                  0    0.0%
Overhead                          1,156,288    0.0%
  superblock                            512    0.0%
  block bitmap                      732,672    0.0%
  record bitmap                         512    0.0%
  chain table                             0    0.0%
  records in use                     51,520    0.0%
  unused records                     12,480    0.0%
  padding between records                 0    0.0%
  folder entries                     16,876    0.0%
  slack in folders' blocks            2,068    0.0%
  pointer blocks                      2,048    0.0%
  slack in files' blocks            337,600    0.0%
  past the last usable block              0    0.0%
Free                          2,998,771,712   99.9%
Device                        3,000,000,000  100.0%

Filled with -:
It holds 1 day. On day 2 it runs out of blocks.
Records used: 3 of 1,000 (0.3%)
Blocks used: 3,906,256 of 5,857,817 (66.6%)
The best for this workload alone holds 1 day.

                                      bytes   share
Data                          2,000,000,000   66.6%
  in blocks                   2,000,000,000   66.6%
  inline                                  0    0.0%
Overhead                            800,768    0.0%
  superblock                            512    0.0%
  block bitmap                      732,672    0.0%
  record bitmap                         512    0.0%
  chain table                             0    0.0%
  records in use                        192    0.0%
  unused records                     63,808    0.0%
  padding between records                 0    0.0%
  folder entries                         36    0.0%
  slack in folders' blocks              988    0.0%
  pointer blocks                      2,048    0.0%
  slack in files' blocks                  0    0.0%
  past the last usable block              0    0.0%
Free                            999,199,232   33.3%
Device                        3,000,000,000  100.0%

Filled with small.txt:
It holds 4 days. On day 5 it runs out of records.
Records used: 805 of 1,000 (80.5%)
Blocks used: 841 of 5,857,817 (0.0%)
The best for this workload alone holds 4 days.

                                      bytes   share
Data                                 72,000    0.0%
  in blocks                          72,000    0.0%
  inline                                  0    0.0%
Overhead                          1,156,288    0.0%
  superblock                            512    0.0%
  block bitmap                      732,672    0.0%
  record bitmap                         512    0.0%
  chain table                             0    0.0%
  records in use                     51,520    0.0%
  unused records                     12,480    0.0%
  padding between records                 0    0.0%
  folder entries                     16,876    0.0%
  slack in folders' blocks            2,068    0.0%
  pointer blocks                      2,048    0.0%
  slack in files' blocks            337,600    0.0%
  past the last usable block              0    0.0%
Free                          2,998,771,712   99.9%
Device                        3,000,000,000  100.0%

