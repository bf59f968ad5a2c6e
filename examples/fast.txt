# The day in lab.txt, with twice the readings.
40 folders name 12                  # instruments
  24 folders name 2                 # hours
    720 files name 28 size 180      # a reading every five seconds
    60 files name 24 size 1400      # a spectrum every minute
    1 file name 16 size 3MB         # the raw trace
  1 file name 11 size 52kB          # the instrument's log
