# Notes

## Open questions about the spec
- **Which file system?** The spec names none, so the program has its own format, with the usual
  parts of one. Its figures are exact for that format, and only a guide to ext4 or FAT.
- **Must a volume of billions of files be built?** The spec asks that of the comparison alone. A
  winner that's too large to simulate in memory is built on a smaller device, and the report says so.
- **What is a day of results?** The workload describes one day, and every day is the same. Only
  whole days count, and nothing is ever deleted.

## Rules that must always hold
1. The block use that was predicted is the use that's measured on the built volume.
2. Data, overhead and free space add up exactly to the size of the device.
3. The recommended candidate holds at least as many days as any other that was tried.
4. A volume never runs out before the day that I was told, and it does run out on that day, of what
   I was told.
5. Comparing candidates takes no longer for billions of files than for a few.
6. I'm never told that a volume was built and checked unless it was.
