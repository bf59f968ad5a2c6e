Each day of many.txt: 50,000 files, 1 folder, 4,500,000 bytes
Each day of few.txt: 500 files, 1 folder, 10,000,000 bytes
Candidates tried: 1

Rank  days  block  inline  pointers  records   used  blocks used  runs out of
1        3   4KiB      96  extents   200,000  75.0%         3.1%  records

Recommended: 4KiB blocks, 128-byte records with 96 bytes inline, extents
With 200,000 records, it holds at least 3 days of any mix.

Filled with many.txt:
It holds 3 days. On day 4 it runs out of records.
Records used: 150,004 of 200,000 (75.0%)
Blocks used: 774 of 237,874 (0.3%)
The best for this workload alone holds 3 days.

                                      bytes   share
Data                             13,500,000    1.3%
  in blocks                               0    0.0%
  inline                         13,500,000    1.3%
Overhead                         15,338,400    1.5%
  superblock                          4,096    0.0%
  block bitmap                       32,768    0.0%
  record bitmap                      28,672    0.0%
  chain table                             0    0.0%
  records in use                  5,700,455    0.5%
  unused records                  6,399,488    0.6%
  padding between records                 0    0.0%
  folder entries                  3,150,057    0.3%
  slack in folders' blocks            8,016    0.0%
  pointer blocks                     12,288    0.0%
  slack in files' blocks                  0    0.0%
  past the last usable block          2,560    0.0%
Free                            971,161,600   97.1%
Device                        1,000,000,000  100.0%

Filled with few.txt:
It holds 95 days. On day 96 it runs out of blocks.
Records used: 47,596 of 200,000 (23.7%)
Blocks used: 237,786 of 237,874 (99.9%)
The best for this workload alone holds 95 days.

                                      bytes   share
Data                            950,000,000   95.0%
  in blocks                     950,000,000   95.0%
  inline                                  0    0.0%
Overhead                         49,639,552    4.9%
  superblock                          4,096    0.0%
  block bitmap                       32,768    0.0%
  record bitmap                      28,672    0.0%
  chain table                             0    0.0%
  records in use                  6,092,288    0.6%
  unused records                 19,507,712    1.9%
  padding between records                 0    0.0%
  folder entries                    999,305    0.0%
  slack in folders' blocks          172,151    0.0%
  pointer blocks                          0    0.0%
  slack in files' blocks         22,800,000    2.2%
  past the last usable block          2,560    0.0%
Free                                360,448    0.0%
Device                        1,000,000,000  100.0%

Build of few.txt:
Built as a scale model, of 249,999,360 bytes and 50,000 records.
The full size would take more --memory.
                  predicted     measured
days                     23           23
records              11,524       11,524
blocks               57,570       57,570
data bytes      230,000,000  230,000,000
overhead bytes   12,229,248   12,229,248
free bytes        7,770,112    7,770,112
Every kind of overhead matches too, and one more day ran out of blocks.
