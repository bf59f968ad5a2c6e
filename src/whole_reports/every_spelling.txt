Each day: 3,608 files, 10 folders, 2,770,880 bytes
Candidates tried: 1

Rank  days  block  inline  pointers  records   used  blocks used  runs out of
1       13   8KiB     200  chain      47,997  97.9%        97.9%  records and blocks

Recommended: 8KiB blocks, 232-byte records with 200 bytes inline, chain
It holds 13 days. On day 14 it runs out of records and blocks.
Records used: 47,035 of 47,997 (97.9%)
Blocks used: 3,667 of 3,742 (97.9%)

                                   bytes   share
Data                          36,021,440   85.8%
  in blocks                   27,597,440   65.7%
  inline                       8,424,000   20.0%
Overhead                       5,307,200   12.6%
  superblock                       8,192    0.0%
  block bitmap                     8,192    0.0%
  record bitmap                    8,192    0.0%
  chain table                     24,576    0.0%
  records in use               2,485,546    5.9%
  unused records                 223,184    0.5%
  padding between records        104,120    0.2%
  folder entries               1,735,435    4.1%
  slack in folders' blocks       192,259    0.4%
  pointer blocks                       0    0.0%
  slack in files' blocks         517,504    1.2%
  past the last usable block           0    0.0%
Free                             614,400    1.4%
Device                        41,943,040  100.0%

Built at full size.
                 predicted    measured
days                    13          13
records             47,035      47,035
blocks               3,667       3,667
data bytes      36,021,440  36,021,440
overhead bytes   5,307,200   5,307,200
free bytes         614,400     614,400
Every kind of overhead matches too, and one more day ran out of blocks.
