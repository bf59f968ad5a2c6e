Each day: 1,040 files, 5 folders, 1,380,000 bytes
Candidates tried: 1

Rank  days  block  inline  pointers  records   used  blocks used  runs out of
1       13   1KiB     224  extents    13,800  98.4%        98.4%  records and blocks

Recommended: 1KiB blocks, 256-byte records with 224 bytes inline, extents
It holds 13 days. On day 14 it runs out of records and blocks.
Records used: 13,586 of 13,800 (98.4%)
Blocks used: 16,017 of 16,270 (98.4%)

                                   bytes   share
Data                          17,940,000   88.8%
  in blocks                   15,600,000   77.2%
  inline                       2,340,000   11.5%
Overhead                       2,000,928    9.9%
  superblock                       1,024    0.0%
  block bitmap                     3,072    0.0%
  record bitmap                    2,048    0.0%
  chain table                          0    0.0%
  records in use               1,137,236    5.6%
  unused records                  54,784    0.2%
  padding between records              0    0.0%
  folder entries                 388,947    1.9%
  slack in folders' blocks        38,841    0.1%
  pointer blocks                       0    0.0%
  slack in files' blocks         374,400    1.8%
  past the last usable block         576    0.0%
Free                             259,072    1.2%
Device                        20,200,000  100.0%

