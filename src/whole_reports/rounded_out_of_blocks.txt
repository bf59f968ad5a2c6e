Each day: 1,040 files, 5 folders, 1,380,000 bytes
Candidates tried: 1

Rank  days  block  inline  pointers  records   used  blocks used  runs out of
1      130   1KiB     224  extents   136,651  99.4%        99.4%  records and blocks

Recommended: 1KiB blocks, 256-byte records with 224 bytes inline, extents
Rounded from 136,651 records to 137,000.
It holds 130 days. On day 131 it runs out of blocks.
Records used: 135,851 of 137,000 (99.1%)
Blocks used: 160,163 of 161,020 (99.4%)

                                    bytes   share
Data                          179,400,000   89.7%
  in blocks                   156,000,000   78.0%
  inline                       23,400,000   11.7%
Overhead                       19,722,432    9.8%
  superblock                        1,024    0.0%
  block bitmap                     24,576    0.0%
  record bitmap                    17,408    0.0%
  chain table                           0    0.0%
  records in use               11,370,056    5.6%
  unused records                  294,144    0.1%
  padding between records               0    0.0%
  folder entries                3,889,470    1.9%
  slack in folders' blocks        381,242    0.1%
  pointer blocks                        0    0.0%
  slack in files' blocks        3,744,000    1.8%
  past the last usable block          512    0.0%
Free                              877,568    0.4%
Device                        200,000,000  100.0%

