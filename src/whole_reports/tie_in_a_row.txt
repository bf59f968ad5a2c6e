Each day: 1,040 files, 5 folders, 1,380,000 bytes
Candidates tried: 24

Best with       days  block  inline  pointers  records   used  blocks used  runs out of
1KiB blocks        9   1KiB      20  extents    10,280  91.4%        91.4%  records and blocks
512B blocks       12   512B      20  extents    13,297  94.3%        94.3%  records and blocks
20 inline         12   512B      20  extents    13,297  94.3%        94.3%  records and blocks
0 inline          12   512B       0  extents    13,297  94.3%        94.3%  records and blocks
32 inline         12   512B      32  extents    13,297  94.3%        94.3%  records and blocks
1 inline          12   512B       1  extents    13,297  94.3%        94.3%  records and blocks
extents           12   512B      20  extents    13,297  94.3%        94.3%  records and blocks
indirect          12   512B      20  indirect   13,150  95.3%        95.3%  records and blocks
chain             12   512B      20  chain      13,208  94.9%        94.9%  records and blocks
fitted records    12   512B      20  extents    13,297  94.3%        94.3%  records and blocks

Recommended: 512B blocks, 64-byte records with 20 bytes inline, extents
It holds 12 days. On day 13 it runs out of records and blocks.
Records used: 12,541 of 13,297 (94.3%)
Blocks used: 41,149 of 43,632 (94.3%)

                                   bytes   share
Data                          16,560,000   71.3%
  in blocks                   16,560,000   71.3%
  inline                               0    0.0%
Overhead                       5,368,704   23.1%
  superblock                         512    0.0%
  block bitmap                     6,144    0.0%
  record bitmap                    2,048    0.0%
  chain table                          0    0.0%
  records in use                 802,624    3.4%
  unused records                  48,384    0.2%
  padding between records            448    0.0%
  folder entries                 359,028    1.5%
  slack in folders' blocks        40,844    0.1%
  pointer blocks                  24,576    0.1%
  slack in files' blocks       4,083,840   17.6%
  past the last usable block         256    0.0%
Free                           1,271,296    5.4%
Device                        23,200,000  100.0%

