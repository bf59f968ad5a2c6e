Each day: 1,040 files, 5 folders, 1,380,000 bytes
Candidates tried: 16

Rank  days  block  inline  pointers  records   used  blocks used  runs out of
1       15   512B     224  extents    16,064  97.5%        97.5%  records and blocks
2       15   512B     224  chain      15,938  98.3%        98.3%  records and blocks
3       15   1KiB     224  extents    15,850  98.9%        98.8%  records and blocks
4       15   1KiB     224  chain      15,788  99.2%        99.2%  records and blocks
5       12   512B       0  extents    13,297  94.3%        94.3%  records and blocks
6       12   512B       0  chain      13,208  94.9%        94.9%  records and blocks
7        9   1KiB       0  extents    10,280  91.4%        91.4%  records and blocks
8        9   1KiB       0  chain      10,258  91.6%        91.6%  records and blocks
9        5   512B       0  extents     5,664  92.2%        38.4%  records
10       5   512B       0  chain       5,664  92.2%        38.7%  records
11       5   512B     224  extents     5,664  92.2%        28.5%  records
12       5   512B     224  chain       5,664  92.2%        28.7%  records
13       5   1KiB       0  extents     5,664  92.2%        50.1%  records
14       5   1KiB       0  chain       5,664  92.2%        50.2%  records
15       5   1KiB     224  extents     5,664  92.2%        29.0%  records
16       5   1KiB     224  chain       5,664  92.2%        29.1%  records

Recommended: 512B blocks, 256-byte records with 224 bytes inline, extents
It holds 15 days. On day 16 it runs out of records and blocks.
Records used: 15,676 of 16,064 (97.5%)
Blocks used: 36,361 of 37,263 (97.5%)

                                   bytes   share
Data                          20,700,000   89.2%
  in blocks                   18,000,000   77.5%
  inline                       2,700,000   11.6%
Overhead                       2,038,176    8.7%
  superblock                         512    0.0%
  block bitmap                     6,144    0.0%
  record bitmap                    2,048    0.0%
  chain table                          0    0.0%
  records in use               1,312,156    5.6%
  unused records                  99,328    0.4%
  padding between records              0    0.0%
  folder entries                 448,785    1.9%
  slack in folders' blocks        44,147    0.1%
  pointer blocks                       0    0.0%
  slack in files' blocks         124,800    0.5%
  past the last usable block         256    0.0%
Free                             461,824    1.9%
Device                        23,200,000  100.0%

