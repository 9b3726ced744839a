#!/bin/sh
# Times read-only blocks at full size. The limits are for an optimized build, so this makes one.
set -eu

stet build tests/programs/read_only.stet -o tmp/read_only
tmp/read_only
