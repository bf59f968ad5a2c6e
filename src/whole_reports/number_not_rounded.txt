Each day: 1,040 files, 5 folders, 1,380,000 bytes
Candidates tried: 2

Rank  days  block  inline  pointers  records   used  blocks used  runs out of
1       15   1KiB     224  extents    15,850  98.9%        98.8%  records and blocks
2        5   1KiB     224  extents     5,664  92.2%        29.0%  records

Recommended: 1KiB blocks, 256-byte records with 224 bytes inline, extents
It holds 15 days. On day 16 it runs out of records and blocks.
Records used: 15,676 of 15,850 (98.9%)
Blocks used: 18,481 of 18,687 (98.8%)

                                   bytes   share
Data                          20,700,000   89.2%
  in blocks                   18,000,000   77.5%
  inline                       2,700,000   11.6%
Overhead                       2,289,056    9.8%
  superblock                       1,024    0.0%
  block bitmap                     3,072    0.0%
  record bitmap                    2,048    0.0%
  chain table                          0    0.0%
  records in use               1,312,156    5.6%
  unused records                  44,544    0.1%
  padding between records            512    0.0%
  folder entries                 448,785    1.9%
  slack in folders' blocks        44,659    0.1%
  pointer blocks                       0    0.0%
  slack in files' blocks         432,000    1.8%
  past the last usable block         256    0.0%
Free                             210,944    0.9%
Device                        23,200,000  100.0%

