# Helpers for the scripts that check what the built program reports. They save that in out.

# Expects a line that matches a pattern.
expect_line() {
  grep -q -- "$1" out || { echo "expected '$1', but got: $(cat out)"; exit 1; }
}

# Expects just so many lines that match a pattern.
expect_lines() {
  found=$(grep -c -- "$2" out) || true
  [ "$found" = "$1" ] || { echo "expected $1 lines with '$2', but got $found"; exit 1; }
}

# Writes readings, a day of many small files and a few large ones.
write_readings() {
  printf '40 folders name 12\n  9000 files name 28 size 180\n  3 files name 16 size 30MB\n' \
    > readings
}
