Each day: 1 file, 1 folder, 0 bytes
Candidates tried: 1

Rank        days  block  inline  pointers        records  used  blocks used  runs out of
1     54,955,394   512B       0  indirect  3,029,802,227  3.6%         3.6%  pointers

Recommended: 512B blocks, 64-byte records with 0 bytes inline, indirect
It holds 54,955,394 days. On day 54,955,395 it runs out of pointers.
Records used: 109,910,789 of 3,029,802,227 (3.6%)
Blocks used: 57,085,706 of 1,573,183,184 (3.6%)

                                          bytes   share
Data                                          0    0.0%
  in blocks                                   0    0.0%
  inline                                      0    0.0%
Overhead                        223,758,091,264   22.3%
  superblock                                512    0.0%
  block bitmap                      244,141,056    0.0%
  record bitmap                     378,725,376    0.0%
  chain table                                 0    0.0%
  records in use                  7,034,290,496    0.7%
  unused records                186,873,052,032   18.6%
  padding between records                   320    0.0%
  folder entries                  1,593,706,426    0.1%
  slack in folders' blocks       27,625,653,830    2.7%
  pointer blocks                      8,521,216    0.0%
  slack in files' blocks                      0    0.0%
  past the last usable block                  0    0.0%
Free                            776,241,908,736   77.6%
Device                        1,000,000,000,000  100.0%

Built as a scale model, of 556,032 bytes and 1,677 records.
The full size would take more --memory.
                predicted  measured
days                  838       838
records             1,677     1,677
blocks                872       872
data bytes              0         0
overhead bytes    555,520   555,520
free bytes            512       512
Every kind of overhead matches too, and one more day ran out of records.
The full size runs out of pointers instead, which this model doesn't show.
