Each day: 1,040 files, 5 folders, 1,380,000 bytes
Candidates tried: 1

Rank  days  block  inline  pointers  records   used  blocks used  runs out of
1       15   1KiB     224  extents    15,850  98.9%        98.8%  records and blocks

Recommended: 1KiB blocks, 256-byte records with 224 bytes inline, extents
Rounded from 15,850 records to 15,900.
It holds 15 days. On day 16 it runs out of records and blocks.
Records used: 15,676 of 15,900 (98.5%)
Blocks used: 18,481 of 18,675 (98.9%)

                                   bytes   share
Data                          20,700,000   89.2%
  in blocks                   18,000,000   77.5%
  inline                       2,700,000   11.6%
Overhead                       2,301,344    9.9%
  superblock                       1,024    0.0%
  block bitmap                     3,072    0.0%
  record bitmap                    2,048    0.0%
  chain table                          0    0.0%
  records in use               1,312,156    5.6%
  unused records                  57,344    0.2%
  padding between records              0    0.0%
  folder entries                 448,785    1.9%
  slack in folders' blocks        44,659    0.1%
  pointer blocks                       0    0.0%
  slack in files' blocks         432,000    1.8%
  past the last usable block         256    0.0%
Free                             198,656    0.8%
Device                        23,200,000  100.0%

Built at full size.
                 predicted    measured
days                    15          15
records             15,676      15,676
blocks              18,481      18,481
data bytes      20,700,000  20,700,000
overhead bytes   2,301,344   2,301,344
free bytes         198,656     198,656
Every kind of overhead matches too, and one more day ran out of records.
