Each day: 1,040 files, 5 folders, 1,380,000 bytes
Candidates tried: 1

Rank  days  block  inline  pointers  records   used  blocks used  runs out of
1       14   1KiB     224  extents    15,466  94.6%        91.8%  records

Recommended: 1KiB blocks, 256-byte records with 224 bytes inline, extents
It holds 14 days. On day 15 it runs out of records.
Records used: 14,631 of 15,466 (94.6%)
Blocks used: 17,249 of 18,783 (91.8%)

                                   bytes   share
Data                          19,320,000   83.2%
  in blocks                   16,800,000   72.4%
  inline                       2,520,000   10.8%
Overhead                       2,309,184    9.9%
  superblock                       1,024    0.0%
  block bitmap                     3,072    0.0%
  record bitmap                    2,048    0.0%
  chain table                          0    0.0%
  records in use               1,224,696    5.2%
  unused records                 213,760    0.9%
  padding between records            512    0.0%
  folder entries                 418,866    1.8%
  slack in folders' blocks        41,750    0.1%
  pointer blocks                       0    0.0%
  slack in files' blocks         403,200    1.7%
  past the last usable block         256    0.0%
Free                           1,570,816    6.7%
Device                        23,200,000  100.0%

