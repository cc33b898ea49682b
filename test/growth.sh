#!/bin/sh
# Runs bench/growth.stet, which fails if an answer's time grows faster than the number of boxes.
set -eu
. test/lib/benchmarks.sh

run_benchmark growth
