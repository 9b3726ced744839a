#!/bin/sh
# Runs the load that bench/evaluate.stet describes at its full size, on one core and on several. The
# checksums are those that the package gave before it was tuned.
set -eu

stet build bench/evaluate.stet -o tmp/evaluate
test "$(tmp/evaluate 20)" = "checksum 3768575905671262763"
test "$(STET_CORES=1 tmp/evaluate)" = "checksum 6271640053000128600"
test "$(STET_CORES=4 tmp/evaluate)" = "checksum 6271640053000128600"
