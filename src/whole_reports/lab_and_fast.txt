Each day of lab.txt: 404,200 files, 1,001 folders, 3,024,928,000 bytes
Each day of fast.txt: 749,800 files, 1,001 folders, 3,087,136,000 bytes
Candidates tried: 681

Best with         days  block  inline  pointers      records   used  blocks used  runs out of
512B blocks      1,252   512B     224  extents   940,133,462  99.9%        99.9%  records and blocks
1KiB blocks      1,241   1KiB     224  extents   931,923,485  99.9%        99.9%  records and blocks
2KiB blocks      1,241   2KiB     224  extents   931,956,382  99.9%        99.9%  records and blocks
4KiB blocks      1,196   4KiB     224  extents   897,990,912  99.9%        99.9%  records and blocks
8KiB blocks      1,115   8KiB     224  extents   837,829,445  99.9%        99.9%  records and blocks
16KiB blocks       984  16KiB     224  extents   738,819,454  99.9%        99.9%  records and blocks
32KiB blocks       895  32KiB    2016  extents   672,474,535  99.9%        99.9%  records and blocks
64KiB blocks       889  64KiB    2016  extents   667,772,069  99.9%        99.9%  records and blocks
0 inline         1,175   512B       0  extents   882,196,143  99.9%        99.9%  records and blocks
32 inline        1,175   512B      32  extents   882,196,143  99.9%        99.9%  records and blocks
96 inline        1,158   512B      96  extents   869,914,185  99.9%        99.9%  records and blocks
224 inline       1,252   512B     224  extents   940,133,462  99.9%        99.9%  records and blocks
480 inline       1,181   512B     480  extents   886,770,435  99.9%        99.9%  records and blocks
992 inline       1,053   1KiB     992  extents   790,681,624  99.9%        99.9%  records and blocks
2016 inline        898   2KiB    2016  extents   674,887,276  99.9%        99.9%  records and blocks
4064 inline        667   4KiB    4064  extents   501,250,947  99.9%        99.9%  records and blocks
extents          1,252   512B     224  extents   940,133,462  99.9%        99.9%  records and blocks
indirect         1,238   2KiB     224  indirect  929,687,377  99.9%        99.9%  records and blocks
chain            1,238   2KiB     224  chain     930,136,044  99.9%        99.9%  records and blocks
fitted records   1,252   512B     224  extents   940,133,462  99.9%        99.9%  records and blocks
1/4KiB records   1,249   512B     224  extents   976,562,500  96.0%        99.9%  blocks
1/16KiB records    325   512B       0  extents   244,140,625  99.9%        27.3%  records
1/64KiB records     81   512B       0  extents    61,035,156  99.6%         6.8%  records

Recommended: 512B blocks, 256-byte records with 224 bytes inline, extents
With 940,133,462 records, it holds at least 1,252 days of any mix.

Filled with lab.txt:
It holds 1,258 days. On day 1,259 it runs out of blocks.
Records used: 509,742,859 of 940,133,462 (54.2%)
Blocks used: 7,339,426,167 of 7,340,296,394 (99.9%)
The best for this workload alone holds 1,293 days.

                                          bytes   share
Data                          3,805,359,424,000   95.1%
  in blocks                   3,727,101,760,000   93.1%
  inline                         78,257,664,000    1.9%
Overhead                        194,195,019,776    4.8%
  superblock                                512    0.0%
  block bitmap                      976,562,688    0.0%
  record bitmap                     117,516,800    0.0%
  chain table                                 0    0.0%
  records in use                 52,236,507,904    1.3%
  unused records                110,179,994,368    2.7%
  padding between records                     0    0.0%
  folder entries                 18,523,067,502    0.4%
  slack in folders' blocks        1,290,638,738    0.0%
  pointer blocks                    618,333,184    0.0%
  slack in files' blocks         10,252,398,080    0.2%
  past the last usable block                  0    0.0%
Free                                445,556,224    0.0%
Device                        4,000,000,000,000  100.0%

Filled with fast.txt:
It holds 1,252 days. On day 1,253 it runs out of records and blocks.
Records used: 940,002,853 of 940,133,462 (99.9%)
Blocks used: 7,339,276,635 of 7,340,296,394 (99.9%)
The best for this workload alone holds 1,252 days.

                                          bytes   share
Data                          3,865,094,272,000   96.6%
  in blocks                   3,709,325,440,000   92.7%
  inline                        155,768,832,000    3.8%
Overhead                        134,383,611,392    3.3%
  superblock                                512    0.0%
  block bitmap                      976,562,688    0.0%
  record bitmap                     117,516,800    0.0%
  chain table                                 0    0.0%
  records in use                 84,871,898,368    2.1%
  unused records                     33,435,904    0.0%
  padding between records                     0    0.0%
  folder entries                 34,444,296,588    0.8%
  slack in folders' blocks        2,505,633,908    0.0%
  pointer blocks                  1,230,767,104    0.0%
  slack in files' blocks         10,203,499,520    0.2%
  past the last usable block                  0    0.0%
Free                                522,116,608    0.0%
Device                        4,000,000,000,000  100.0%

