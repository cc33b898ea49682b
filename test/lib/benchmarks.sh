# Helpers for the scripts that run the programs in bench/.
. test/lib/setup.sh

# Runs bench/NAME.stet at full size, in an optimized build.
run_benchmark() {
  stet build "bench/$1.stet" -o "$work/$1" >&2
  "$work/$1"
}

# Runs bench/NAME.stet, which checks each front, and compares its numbers of requests with
# bench/NAME.expected. All that it printed is left in $work/output.
check_counts() {
  run_benchmark "$1" > "$work/output"
  sed 's/;.*//' "$work/output" | diff "bench/$1.expected" -
}
