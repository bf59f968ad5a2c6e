Each day: 3 files, 1 folder, 700 bytes
Candidates tried: 3

Rank  days  block  inline  pointers  records   used  blocks used  runs out of
1        6   512B      96  extents        26  96.1%        43.3%  records
2        6   512B      96  indirect       26  96.1%        43.3%  records
3        6   512B      96  chain          26  96.1%        44.8%  records

Recommended: 512B blocks, 128-byte records with 96 bytes inline, extents
It holds 6 days. On day 7 it runs out of records.
Records used: 25 of 26 (96.1%)
Blocks used: 13 of 30 (43.3%)

                               bytes   share
Data                           4,200   20.5%
  in blocks                    3,600   17.5%
  inline                         600    2.9%
Overhead                       7,583   37.0%
  superblock                     512    2.4%
  block bitmap                   512    2.4%
  record bitmap                  512    2.4%
  chain table                      0    0.0%
  records in use               2,360   11.5%
  unused records                 128    0.6%
  padding between records        256    1.2%
  folder entries                 354    1.7%
  slack in folders' blocks       398    1.9%
  pointer blocks                   0    0.0%
  slack in files' blocks       2,544   12.4%
  past the last usable block       7    0.0%
Free                           8,704   42.4%
Device                        20,487  100.0%

Built at full size.
                predicted  measured
days                    6         6
records                25        25
blocks                 13        13
data bytes          4,200     4,200
overhead bytes      7,583     7,583
free bytes          8,704     8,704
Every kind of overhead matches too, and one more day ran out of records.
