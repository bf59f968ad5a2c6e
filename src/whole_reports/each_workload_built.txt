Each day of small.txt: 200 files, 1 folder, 18,000 bytes
Each day of large.txt: 3 files, 1 folder, 60,000 bytes
Candidates tried: 4

Rank  days  block  inline  pointers  records   used  blocks used  runs out of
1       22   1KiB      96  extents     4,600  96.1%        96.0%  records and blocks
2        8   1KiB       0  extents     1,792  89.7%        89.7%  records and blocks
3        2   1KiB       0  extents       488  82.5%        21.5%  records
4        2   1KiB      96  extents       488  82.5%         6.3%  records

Recommended: 1KiB blocks, 128-byte records with 96 bytes inline, extents
With 4,600 records, it holds at least 22 days of any mix.

Filled with small.txt:
It holds 22 days. On day 23 it runs out of records.
Records used: 4,423 of 4,600 (96.1%)
Blocks used: 111 of 1,375 (8.0%)
The best for this workload alone holds 64 days.

                                  bytes   share
Data                            396,000   19.8%
  in blocks                           0    0.0%
  inline                        396,000   19.8%
Overhead                        309,664   15.4%
  superblock                      1,024    0.0%
  block bitmap                    1,024    0.0%
  record bitmap                   1,024    0.0%
  chain table                         0    0.0%
  records in use                170,144    8.5%
  unused records                 22,656    1.1%
  padding between records             0    0.0%
  folder entries                 92,818    4.6%
  slack in folders' blocks       20,846    1.0%
  pointer blocks                      0    0.0%
  slack in files' blocks              0    0.0%
  past the last usable block        128    0.0%
Free                          1,294,336   64.7%
Device                        2,000,000  100.0%

Filled with large.txt:
It holds 22 days. On day 23 it runs out of blocks.
Records used: 89 of 4,600 (1.9%)
Blocks used: 1,321 of 1,375 (96.0%)
The best for this workload alone holds 32 days.

                                  bytes   share
Data                          1,320,000   66.0%
  in blocks                   1,320,000   66.0%
  inline                              0    0.0%
Overhead                        624,704   31.2%
  superblock                      1,024    0.0%
  block bitmap                    1,024    0.0%
  record bitmap                   1,024    0.0%
  chain table                         0    0.0%
  records in use                 10,006    0.5%
  unused records                577,408   28.8%
  padding between records             0    0.0%
  folder entries                  1,804    0.0%
  slack in folders' blocks          606    0.0%
  pointer blocks                      0    0.0%
  slack in files' blocks         31,680    1.5%
  past the last usable block        128    0.0%
Free                             55,296    2.7%
Device                        2,000,000  100.0%

Build of small.txt:
Built at full size.
                predicted   measured
days                   22         22
records             4,423      4,423
blocks                111        111
data bytes        396,000    396,000
overhead bytes    309,664    309,664
free bytes      1,294,336  1,294,336
Every kind of overhead matches too, and one more day ran out of records.

Build of large.txt:
Built at full size.
                predicted   measured
days                   22         22
records                89         89
blocks              1,321      1,321
data bytes      1,320,000  1,320,000
overhead bytes    624,704    624,704
free bytes         55,296     55,296
Every kind of overhead matches too, and one more day ran out of blocks.
