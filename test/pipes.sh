#!/bin/sh
# The built program, $PROGRAM, builds a pipe's workload each time that it's named, although the pipe
# can be read only once.
set -eu
. "$(dirname "$0")/report_helpers.sh"

write_readings
echo '1 file name 1 size 0' > tiny
cat readings | "$PROGRAM" /dev/stdin tiny /dev/stdin --device 16GB > out
expect_lines 3 '^Built at full size'
