Each day: 5,000,000 files, 1 folder, 900,000,000 bytes
Candidates tried: 1

Rank   days  block  inline  pointers         records   used  blocks used  runs out of
1     2,786   512B     224  extents   13,934,981,806  99.9%        99.9%  records and blocks

Recommended: 512B blocks, 256-byte records with 224 bytes inline, extents
It holds 2,786 days. On day 2,787 it runs out of records and blocks.
Records used: 13,930,002,787 of 13,934,981,806 (99.9%)
Blocks used: 839,399,623 of 839,699,651 (99.9%)

                                          bytes   share
Data                          2,507,400,000,000   62.6%
  in blocks                                   0    0.0%
  inline                      2,507,400,000,000   62.6%
Overhead                      1,492,446,385,664   37.3%
  superblock                                512    0.0%
  block bitmap                      976,562,688    0.0%
  record bitmap                   1,741,873,152    0.0%
  chain table                                 0    0.0%
  records in use              1,058,680,713,472   26.4%
  unused records                  1,274,628,864    0.0%
  padding between records                     0    0.0%
  folder entries                403,970,052,934   10.0%
  slack in folders' blocks       15,569,329,338    0.3%
  pointer blocks                 10,233,224,704    0.2%
  slack in files' blocks                      0    0.0%
  past the last usable block                  0    0.0%
Free                                153,614,336    0.0%
Device                        4,000,000,000,000  100.0%

