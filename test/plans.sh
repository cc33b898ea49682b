#!/bin/sh
# An importer's release proves the generic code again, for its own types of plan and the calls that
# it makes. So this releases a program that makes every call, with several types.
set -eu
. test/lib/importing.sh

program=$package/test/lib/every_call.stet.in
for call in $(sed -n 's/^pub fn Explorer\.\([a-z_]*\).*/\1/p' tradeoff.stet); do
  grep -q "\.$call(" "$program" || fail "$program doesn't call $call"
done

enter_new_project plans
cp "$program" src/main.stet

cat > search <<'END'
expected 2 scores, but got 1
expected 2 scores, but got 1
the floor has 3 scores, for 2 objectives
the solution comes before the floor
limits [0..=9, 0..=9], front [[3, 3]], unexplored [3..=9 x 0..=2], points set aside [21], complete false
limits [0..=9, 0..=9], front [[3, 3], [5, 1]], unexplored [], points set aside [], complete true
1 range was given, and 2 were expected
limits [0..=20, 0..=9], front [[3, 3], [5, 1], [15, 0]], unexplored [10..=14 x 0..=0], points set aside [5], complete false
END

# The type of plan makes no difference, except that the last can't be copied.
for _ in Int Route Tree Pricing; do
  cat search
  echo "confirmed [[3, 3], [5, 1]]"
done > expected
cat search >> expected

check_release expected
