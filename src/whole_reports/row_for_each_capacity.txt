Each day: 1,040 files, 5 folders, 1,380,000 bytes
Candidates tried: 72

Best with       days  block  inline  pointers  records   used  blocks used  runs out of
1KiB blocks       15   1KiB     180  extents    15,850  98.9%        98.8%  records and blocks
512B blocks       15   512B     224  extents    16,064  97.5%        97.5%  records and blocks
32 inline         12   512B      32  extents    13,297  94.3%        94.3%  records and blocks
0 inline          12   512B       0  extents    13,297  94.3%        94.3%  records and blocks
1 inline          12   512B       1  extents    13,297  94.3%        94.3%  records and blocks
179 inline        11   512B     179  extents    11,982  95.9%        95.9%  records and blocks
180 inline        15   512B     180  extents    16,042  97.7%        97.7%  records and blocks
181 inline        15   512B     181  extents    16,042  97.7%        97.7%  records and blocks
224 inline        15   512B     224  extents    16,064  97.5%        97.5%  records and blocks
480 inline        13   512B     480  extents    13,645  99.5%        99.5%  records and blocks
481 inline         9   1KiB     481  extents    10,395  90.4%        90.4%  records and blocks
992 inline         9   1KiB     992  extents    10,395  90.4%        90.4%  records and blocks
chain             15   512B     180  chain      15,938  98.3%        98.3%  records and blocks
extents           15   512B     224  extents    16,064  97.5%        97.5%  records and blocks
fitted records    15   512B     224  extents    16,064  97.5%        97.5%  records and blocks
5000 records       4   1KiB      32  chain       5,000  83.6%        40.1%  records

Recommended: 512B blocks, 256-byte records with 224 bytes inline, extents
It holds 15 days. On day 16 it runs out of records and blocks.
Records used: 15,676 of 16,064 (97.5%)
Blocks used: 36,361 of 37,263 (97.5%)

                                   bytes   share
Data                          20,700,000   89.2%
  in blocks                   18,000,000   77.5%
  inline                       2,700,000   11.6%
Overhead                       2,038,176    8.7%
  superblock                         512    0.0%
  block bitmap                     6,144    0.0%
  record bitmap                    2,048    0.0%
  chain table                          0    0.0%
  records in use               1,312,156    5.6%
  unused records                  99,328    0.4%
  padding between records              0    0.0%
  folder entries                 448,785    1.9%
  slack in folders' blocks        44,147    0.1%
  pointer blocks                       0    0.0%
  slack in files' blocks         124,800    0.5%
  past the last usable block         256    0.0%
Free                             461,824    1.9%
Device                        23,200,000  100.0%

