Each day: 404,200 files, 1,001 folders, 3,024,928,000 bytes
Candidates tried: 681

Best with         days  block  inline  pointers      records   used  blocks used  runs out of
512B blocks      1,293   512B     224  extents   524,252,379  99.9%        99.9%  records and blocks
1KiB blocks      1,281   1KiB     224  extents   519,439,413  99.9%        99.9%  records and blocks
2KiB blocks      1,281   2KiB     224  extents   519,457,311  99.9%        99.9%  records and blocks
4KiB blocks      1,234   4KiB     224  extents   500,231,105  99.9%        99.9%  records and blocks
8KiB blocks      1,149   8KiB     224  extents   465,713,728  99.9%        99.9%  records and blocks
16KiB blocks     1,068  16KiB    2016  extents   433,097,832  99.9%        99.9%  records and blocks
32KiB blocks     1,064  32KiB    2016  extents   431,286,817  99.9%        99.9%  records and blocks
64KiB blocks     1,055  64KiB    2016  extents   427,707,449  99.9%        99.9%  records and blocks
0 inline         1,253   512B       0  extents   507,958,270  99.9%        99.9%  records and blocks
32 inline        1,253   512B      32  extents   507,958,270  99.9%        99.9%  records and blocks
96 inline        1,243   512B      96  extents   503,862,215  99.9%        99.9%  records and blocks
224 inline       1,293   512B     224  extents   524,252,379  99.9%        99.9%  records and blocks
480 inline       1,251   512B     480  extents   507,310,885  99.9%        99.9%  records and blocks
992 inline       1,165   2KiB     992  extents   472,356,312  99.9%        99.9%  records and blocks
2016 inline      1,072   2KiB    2016  extents   434,730,547  99.9%        99.9%  records and blocks
4064 inline        877   4KiB    4064  extents   355,437,527  99.9%        99.9%  records and blocks
extents          1,293   512B     224  extents   524,252,379  99.9%        99.9%  records and blocks
indirect         1,278   2KiB     224  indirect  518,151,250  99.9%        99.9%  records and blocks
chain            1,279   2KiB     224  chain     518,442,684  99.9%        99.9%  records and blocks
fitted records   1,293   512B     224  extents   524,252,379  99.9%        99.9%  records and blocks
1/4KiB records   1,255   512B     224  extents   976,562,500  52.0%        99.9%  blocks
1/16KiB records    602   512B       0  extents   244,140,625  99.9%        47.8%  records
1/64KiB records    150   512B       0  extents    61,035,156  99.5%        11.8%  records

Recommended: 512B blocks, 256-byte records with 224 bytes inline, extents
Rounded from 524,252,379 records to 524,300,000.
It holds 1,293 days. On day 1,294 it runs out of records and blocks.
Records used: 523,924,894 of 524,300,000 (99.9%)
Blocks used: 7,543,623,238 of 7,548,314,647 (99.9%)

                                          bytes   share
Data                          3,911,231,904,000   97.7%
  in blocks                   3,830,796,960,000   95.7%
  inline                         80,434,944,000    2.0%
Overhead                         86,366,094,592    2.1%
  superblock                                512    0.0%
  block bitmap                      976,562,688    0.0%
  record bitmap                      65,537,536    0.0%
  chain table                                 0    0.0%
  records in use                 53,689,828,864    1.3%
  unused records                     96,027,136    0.0%
  padding between records                     0    0.0%
  folder entries                 19,038,415,167    0.4%
  slack in folders' blocks        1,326,546,625    0.0%
  pointer blocks                    635,536,384    0.0%
  slack in files' blocks         10,537,639,680    0.2%
  past the last usable block                  0    0.0%
Free                              2,402,001,408    0.0%
Device                        4,000,000,000,000  100.0%

