#!/bin/sh
# Checks that freed pointers don't go on taking memory, by comparing a run's peak with that of the
# same run with numbers.
set -eu

stet build tests/programs/freed_pointers.stet -o tmp/freed_pointers
status=0

# Takes how many MiB to allow beyond twice the peak with numbers, and then any seed.
compare() {
  numbers=$(tmp/freed_pointers numbers ${2:-})
  pointers=$(tmp/freed_pointers pointers ${2:-})
  echo "${2:-At full size}: $pointers MiB with pointers, and $numbers MiB with numbers"
  test "$pointers" -lt $((2 * numbers + $1)) || status=1
}

compare 0

# A drawn run may have 2^19 live pointers, and each of those needs about 30 bytes.
for seed in $(seq 16); do compare 15 "$seed"; done

exit $status
