#!/bin/sh
# The program, $PROGRAM, keeps to --memory with many arguments or long ones, whether or not they add
# lines or candidates.
set -eu
. "$(dirname "$0")/memory_helpers.sh"

# A larger stack allows a command line of 6MiB, and not 2MiB.
if ! ulimit -S -s 32768 2> /dev/null; then
  echo "the stack's limit can't be raised" > "$SKIP_FILE"
  exit 0
fi

# Writes so many workloads of one line in a folder, and prints their paths.
workloads_in() {
  mkdir -p $2
  for n in $(seq $1); do echo '1 file name 1 size 5MB' > $2/$n; done
  seq -f "$2/%.0f" $1
}

write_short_workloads

keeps_to_what_it_asks table --device 2GB --block-size 4KiB --inline 4064 --pointers extents \
  $(seq -f '--records %.0f' 460000 630000)
keeps_to_what_it_asks $(workloads_in 30000 $(printf %0180d 0)) records $one_candidate
for depth in 1 2 4 8 30; do
  folder=$(seq -s / -f %0127.0f $depth)
  keeps_to_what_it_asks $(workloads_in $((depth < 4 ? 9999 : 39999 / depth)) $folder) \
    records $one_candidate
done
for count in 60000 200000; do
  keeps_to_what_it_asks records $one_candidate $(yes -- '--inline 4064' | head -n $count)
done
keeps_to_what_it_asks records $one_candidate $(yes -- --inline=4064 | head -n 250000)
keeps_to_what_it_asks $(yes a | head -n 9999) records $one_candidate \
  $(yes -- "--inline $(printf %0100d 4064)" | head -n 45000)

# Short names whose full paths are long.
deep=$(seq -s / -f %0127.0f 16)
mkdir -p $deep
cp records $deep
cd $deep
keeps_to_what_it_asks $(workloads_in 9999 .) records $one_candidate

[ $failures = 0 ]
