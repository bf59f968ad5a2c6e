Each day: 1,040 files, 5 folders, 1,380,000 bytes
Candidates tried: 144

Best with       days  block  inline  pointers  records   used  blocks used  runs out of
1KiB blocks       15   1KiB     224  extents    15,850  98.9%        98.8%  records and blocks
512B blocks       15   512B     224  extents    16,064  97.5%        97.5%  records and blocks
224 inline        15   512B     224  extents    16,064  97.5%        97.5%  records and blocks
0 inline          12   512B       0  extents    13,297  94.3%        94.3%  records and blocks
extents           15   512B     224  extents    16,064  97.5%        97.5%  records and blocks
indirect          15   1KiB     224  indirect   15,850  98.9%        98.8%  records and blocks
chain             15   512B     224  chain      15,938  98.3%        98.3%  records and blocks
20000 records     14   512B     224  extents    20,000  73.1%        96.1%  blocks
19000 records     14   512B     224  extents    19,000  77.0%        94.8%  blocks
18000 records     14   512B     224  extents    18,000  81.2%        93.5%  blocks
17000 records     15   512B     224  extents    17,000  92.2%        98.8%  blocks
16000 records     15   512B     224  extents    16,000  97.9%        97.4%  records and blocks
15000 records     14   1KiB     224  extents    15,000  97.5%        91.2%  records
14000 records     13   1KiB     224  extents    14,000  97.0%        83.6%  records
13000 records     12   1KiB     224  extents    13,000  96.4%        76.2%  records
12000 records     11   1KiB     224  extents    12,000  95.8%        68.9%  records
11000 records     10   1KiB     224  extents    11,000  95.0%        61.9%  records
10000 records      9   1KiB     224  extents    10,000  94.0%        55.0%  records
fitted records    15   512B     224  extents    16,064  97.5%        97.5%  records and blocks

Recommended: 512B blocks, 256-byte records with 224 bytes inline, extents
It holds 15 days. On day 16 it runs out of records and blocks.
Records used: 15,676 of 16,064 (97.5%)
Blocks used: 36,361 of 37,263 (97.5%)

                                   bytes   share
Data                          20,700,000   89.2%
  in blocks                   18,000,000   77.5%
  inline                       2,700,000   11.6%
Overhead                       2,038,176    8.7%
  superblock                         512    0.0%
  block bitmap                     6,144    0.0%
  record bitmap                    2,048    0.0%
  chain table                          0    0.0%
  records in use               1,312,156    5.6%
  unused records                  99,328    0.4%
  padding between records              0    0.0%
  folder entries                 448,785    1.9%
  slack in folders' blocks        44,147    0.1%
  pointer blocks                       0    0.0%
  slack in files' blocks         124,800    0.5%
  past the last usable block         256    0.0%
Free                             461,824    1.9%
Device                        23,200,000  100.0%

