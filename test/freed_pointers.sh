#!/bin/sh
# Checks that freed pointers don't go on taking memory, by comparing a run's peak with that of the
# same run with numbers.
set -eu

stet build bench/freed_pointers.stet -o tmp/freed_pointers
numbers=$(tmp/freed_pointers numbers)
pointers=$(tmp/freed_pointers pointers)
echo "$pointers MB with pointers, and $numbers MB with numbers"
test "$pointers" -lt $((2 * numbers))
