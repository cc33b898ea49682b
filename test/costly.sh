#!/bin/sh
# Checks the numbers of requests in bench/costly.stet.
set -eu
. test/lib/benchmarks.sh

check_counts costly
