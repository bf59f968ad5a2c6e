Each day: 100 files, 1 folder, 3,000,000,000 bytes
Candidates tried: 2

Rank  days  block  inline  pointers  records   used  blocks used  runs out of
1      727   512B       0  chain      73,437  99.9%        99.9%  records and blocks
2      727   512B       0  indirect   73,435  99.9%        99.9%  records and blocks

Recommended: 512B blocks, 64-byte records with 0 bytes inline, chain
It holds 727 days. On day 728 it runs out of records and blocks.
Records used: 73,428 of 73,437 (99.9%)
Blocks used: 4,259,787,463 of 4,260,355,089 (99.9%)

                                          bytes   share
Data                          2,181,000,000,000   54.5%
  in blocks                   2,181,000,000,000   54.5%
  inline                                      0    0.0%
Overhead                      1,818,709,375,488   45.4%
  superblock                                512    0.0%
  block bitmap                      536,870,912    0.0%
  record bitmap                           9,216    0.0%
  chain table                    17,179,869,184    0.4%
  records in use                      4,699,392    0.0%
  unused records                            576    0.0%
  padding between records                   192    0.0%
  folder entries                      1,831,313    0.0%
  slack in folders' blocks               44,143    0.0%
  pointer blocks                              0    0.0%
  slack in files' blocks              9,305,600    0.0%
  past the last usable block  1,800,976,744,448   45.0%
Free                                290,624,512    0.0%
Device                        4,000,000,000,000  100.0%

