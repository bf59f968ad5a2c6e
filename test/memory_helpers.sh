# Helpers for the scripts that measure the peak memory of the built program, $PROGRAM.
# They need GNU time.

one_candidate='--device 110MB --block-size 4KiB --inline 4064 --pointers extents --records 25_002'

# Writes a, which takes little memory to build, and records and table, which take a lot.
write_short_workloads() {
  echo '1 file name 1 size 5MB' > a
  echo '25_000 files name 1 size 0' > records
  echo '60_000 files name 1 size 0' > table
}

fail() {
  echo "$1, for: $(echo "$arguments" | cut -c -200)"
  head -n 3 err
  exit 1
}

# Runs the program, and sets $code to its exit code and $peak to its peak memory in KiB.
measure() {
  arguments=$*
  code=0
  env time -o usage -f %M "$PROGRAM" "$@" > out 2> err || code=$?
  peak=$(tail -n 1 usage)
}

# These two take the MiB of --memory, and then the program's other arguments.

# Expects a day not to fit, and sets $asked to the most MiB that any workload asks for.
is_too_little() {
  memory=$1
  shift
  measure --memory ${memory}MiB "$@"
  [ $code = 3 ] || fail "it exited with $code, and peaked at ${peak}KiB"
  asked=$(sed -n 's/.*: that takes --memory \([0-9]*\)MiB$/\1/p' err | sort -n | tail -n 1)
}

# Expects every workload to be built within a tenth and 32MiB more, or what comparing alone takes.
keeps_to() {
  memory=$1
  shift
  measure --memory 1 --no-build "$@"
  [ $code = 0 ] && [ ! -s err ] || fail "comparing exited with $code"
  allowed=$((memory * 1024 * 11 / 10 + 32 * 1024))
  allowed=$((peak > allowed ? peak : allowed))

  measure --memory ${memory}MiB "$@"
  [ $code = 0 ] && [ ! -s err ] || fail "it exited with $code"
  [ $peak -le $allowed ] || fail "it peaked at ${peak}KiB, with ${allowed}KiB allowed"
}

failures=0

# Expects a run to keep to the --memory that it asks for, and adds to $failures if it doesn't.
# That's the tightest case, since the smallest model then fills it.
keeps_to_what_it_asks() {
  (is_too_little 1 "$@" && keeps_to $asked "$@") || failures=$((failures + 1))
}
