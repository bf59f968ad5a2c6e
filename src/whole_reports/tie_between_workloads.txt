Each day of small.txt: 200 files, 1 folder, 18,000 bytes
Each day of large.txt: 3 files, 1 folder, 60,000 bytes
Candidates tried: 4

Rank  days  block  inline  pointers  records    used  blocks used  runs out of
1        3   1KiB      96  extents       681   88.6%        88.6%  records and blocks
2        3   1KiB      96  extents       660   91.5%        87.3%  records and blocks
3        3   1KiB      96  extents       800   75.5%        95.2%  records and blocks
4        3   1KiB      96  extents       604  100.0%        84.5%  records and blocks

Recommended: 1KiB blocks, 128-byte records with 96 bytes inline, extents
With 681 records, it holds at least 3 days of any mix.

Filled with small.txt:
It holds 3 days. On day 4 it runs out of records.
Records used: 604 of 681 (88.6%)
Blocks used: 15 of 203 (7.3%)
The best for this workload alone holds 9 days.

                                bytes   share
Data                           54,000   18.0%
  in blocks                         0    0.0%
  inline                       54,000   18.0%
Overhead                       53,488   17.8%
  superblock                    1,024    0.3%
  block bitmap                  1,024    0.3%
  record bitmap                 1,024    0.3%
  chain table                       0    0.0%
  records in use               23,255    7.7%
  unused records                9,856    3.2%
  padding between records         896    0.2%
  folder entries               12,657    4.2%
  slack in folders' blocks      2,760    0.9%
  pointer blocks                    0    0.0%
  slack in files' blocks            0    0.0%
  past the last usable block      992    0.3%
Free                          192,512   64.1%
Device                        300,000  100.0%

Filled with large.txt:
It holds 3 days. On day 4 it runs out of blocks.
Records used: 13 of 681 (1.9%)
Blocks used: 180 of 203 (88.6%)
The best for this workload alone holds 4 days.

                                bytes   share
Data                          180,000   60.0%
  in blocks                   180,000   60.0%
  inline                            0    0.0%
Overhead                       96,448   32.1%
  superblock                    1,024    0.3%
  block bitmap                  1,024    0.3%
  record bitmap                 1,024    0.3%
  chain table                       0    0.0%
  records in use                1,418    0.4%
  unused records               85,504   28.5%
  padding between records         896    0.2%
  folder entries                  246    0.0%
  slack in folders' blocks          0    0.0%
  pointer blocks                    0    0.0%
  slack in files' blocks        4,320    1.4%
  past the last usable block      992    0.3%
Free                           23,552    7.8%
Device                        300,000  100.0%

