Each day of small.txt: 200 files, 1 folder, 18,000 bytes
Each day of large.txt: 3 files, 1 folder, 60,000 bytes
Candidates tried: 3

Rank  days  block  inline  pointers  records   used  blocks used  runs out of
1        0   1KiB      96  extents       202   0.4%         0.0%  blocks
2        0   1KiB      96  extents       176   0.5%         0.0%  records and blocks
3        0   1KiB      96  extents         5  20.0%         0.0%  records

