#!/bin/sh
# A month of days, listed a file to a line, keeps to --memory. This takes about two minutes:
#
#   PROGRAM=$PWD/tmp/advisor slow/month.sh
set -eu
. "$(dirname "$0")/../test/memory_helpers.sh"

folder=$(mktemp -d)
trap 'rm -r "$folder"' EXIT
cd "$folder"
for n in $(seq 30); do seq -f '1 file name 20 size %.0f' 400000 > day$n; done

is_too_little 108 day* --device 4TB
keeps_to $asked day* --device 4TB
keeps_to 1024 day* --device 7TB
