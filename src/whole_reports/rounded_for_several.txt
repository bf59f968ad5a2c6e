Each day of day.txt: 1,040 files, 5 folders, 1,380,000 bytes
Each day of busy.txt: 1,624 files, 5 folders, 1,008,000 bytes
Candidates tried: 4

Rank  days  block  inline  pointers  records   used  blocks used  runs out of
1       59   1KiB     224  extents    97,019  99.0%        99.0%  records and blocks
2       56   4KiB     224  extents    92,506  98.6%        98.6%  records and blocks
3       14   1KiB     224  extents    24,414  93.4%        18.8%  records
4       14   4KiB     224  extents    24,414  93.4%        20.0%  records

Recommended: 1KiB blocks, 256-byte records with 224 bytes inline, extents
Rounded from 97,019 records to 97,000.
With 97,000 records, it holds at least 59 days of any mix.

Filled with day.txt:
It holds 59 days. On day 60 it runs out of blocks.
Records used: 61,656 of 97,000 (63.5%)
Blocks used: 72,690 of 73,381 (99.0%)
The best for this workload alone holds 65 days.

                                    bytes   share
Data                           81,420,000   81.4%
  in blocks                    70,800,000   70.8%
  inline                       10,620,000   10.6%
Overhead                       17,872,416   17.8%
  superblock                        1,024    0.0%
  block bitmap                     12,288    0.0%
  record bitmap                    12,288    0.0%
  chain table                           0    0.0%
  records in use                5,160,396    5.1%
  unused records                9,048,064    9.0%
  padding between records               0    0.0%
  folder entries                1,765,221    1.7%
  slack in folders' blocks        173,679    0.1%
  pointer blocks                        0    0.0%
  slack in files' blocks        1,699,200    1.6%
  past the last usable block          256    0.0%
Free                              707,584    0.7%
Device                        100,000,000  100.0%

Filled with busy.txt:
It holds 59 days. On day 60 it runs out of records.
Records used: 96,112 of 97,000 (99.0%)
Blocks used: 45,314 of 73,381 (61.7%)
The best for this workload alone holds 83 days.

                                    bytes   share
Data                           59,472,000   59.4%
  in blocks                    42,480,000   42.4%
  inline                       16,992,000   16.9%
Overhead                       11,787,392   11.7%
  superblock                        1,024    0.0%
  block bitmap                     12,288    0.0%
  record bitmap                    12,288    0.0%
  chain table                           0    0.0%
  records in use                7,609,132    7.6%
  unused records                  227,328    0.2%
  padding between records               0    0.0%
  folder entries                2,771,997    2.7%
  slack in folders' blocks        133,559    0.1%
  pointer blocks                        0    0.0%
  slack in files' blocks        1,019,520    1.0%
  past the last usable block          256    0.0%
Free                           28,740,608   28.7%
Device                        100,000,000  100.0%

Build of day.txt:
Built at full size.
                 predicted    measured
days                    59          59
records             61,656      61,656
blocks              72,690      72,690
data bytes      81,420,000  81,420,000
overhead bytes  17,872,416  17,872,416
free bytes         707,584     707,584
Every kind of overhead matches too, and one more day ran out of blocks.

Build of busy.txt:
Built at full size.
                 predicted    measured
days                    59          59
records             96,112      96,112
blocks              45,314      45,314
data bytes      59,472,000  59,472,000
overhead bytes  11,787,392  11,787,392
free bytes      28,740,608  28,740,608
Every kind of overhead matches too, and one more day ran out of records.
