Each day of day.txt: 1,040 files, 5 folders, 1,380,000 bytes
Each day of busy.txt: 1,624 files, 5 folders, 1,008,000 bytes
Candidates tried: 1

Rank  days  block  inline  pointers  records   used  blocks used  runs out of
1      595   1KiB     224  extents   970,205  99.9%        99.9%  records and blocks

Recommended: 1KiB blocks, 256-byte records with 224 bytes inline, extents
With 970,205 records, it holds at least 595 days of any mix.

Filled with day.txt:
It holds 595 days. On day 596 it runs out of blocks.
Records used: 621,776 of 970,205 (64.0%)
Blocks used: 733,052 of 733,770 (99.9%)
The best for this workload alone holds 653 days.

                                      bytes   share
Data                            821,100,000   82.1%
  in blocks                     714,000,000   71.4%
  inline                        107,100,000   10.7%
Overhead                        178,164,768   17.8%
  superblock                          1,024    0.0%
  block bitmap                      122,880    0.0%
  record bitmap                     121,856    0.0%
  chain table                             0    0.0%
  records in use                 52,038,956    5.2%
  unused records                 89,197,824    8.9%
  padding between records               768    0.0%
  folder entries                 17,801,805    1.7%
  slack in folders' blocks        1,743,143    0.1%
  pointer blocks                          0    0.0%
  slack in files' blocks         17,136,000    1.7%
  past the last usable block            512    0.0%
Free                                735,232    0.0%
Device                        1,000,000,000  100.0%

Filled with busy.txt:
It holds 595 days. On day 596 it runs out of records.
Records used: 969,256 of 970,205 (99.9%)
Blocks used: 456,972 of 733,770 (62.2%)
The best for this workload alone holds 830 days.

                                      bytes   share
Data                            599,760,000   59.9%
  in blocks                     428,400,000   42.8%
  inline                        171,360,000   17.1%
Overhead                        116,798,848   11.6%
  superblock                          1,024    0.0%
  block bitmap                      122,880    0.0%
  record bitmap                     121,856    0.0%
  chain table                             0    0.0%
  records in use                 76,733,836    7.6%
  unused records                    242,944    0.0%
  padding between records               768    0.0%
  folder entries                 27,954,885    2.7%
  slack in folders' blocks        1,338,543    0.1%
  pointer blocks                          0    0.0%
  slack in files' blocks         10,281,600    1.0%
  past the last usable block            512    0.0%
Free                            283,441,152   28.3%
Device                        1,000,000,000  100.0%

Build of day.txt:
Built as a scale model, of 7,812,096 bytes and 7,580 records.
The full size would take more --memory.
                predicted   measured
days                    4          4
records             4,181      4,181
blocks              4,928      4,928
data bytes      5,520,000  5,520,000
overhead bytes  1,469,824  1,469,824
free bytes        822,272    822,272
Every kind of overhead matches too, and one more day ran out of blocks.

Build of busy.txt:
Built as a scale model, of 7,812,096 bytes and 7,580 records.
The full size would take more --memory.
                predicted   measured
days                    4          4
records             6,517      6,517
blocks              3,072      3,072
data bytes      4,032,000  4,032,000
overhead bytes  1,057,280  1,057,280
free bytes      2,722,816  2,722,816
Every kind of overhead matches too, and one more day ran out of records.
