#!/bin/sh
# Users plan their solver's time by README.md, so its counts have to agree with bench/*.expected,
# which test/bench.sh and test/costly.sh compare with real searches.
set -eu

status=0

# It has to show each costly search.
for count in $(sed 's/.*: \([0-9]*\) requests.*/\1/' bench/costly.expected | sort -un); do
  if ! tr -d , < README.md | grep -Eq "\| $count \|| $count requests"; then
    echo "README.md doesn't show the search that takes $count requests"
    status=1
  fi
done

# Each count that it gives has to be a tested one. In a table, those are the numbers after the
# compromises, and have to be for that many. Elsewhere, they're the numbers before "requests".
tr -d , < README.md | awk -F ' *[|] *' '
  function check(pattern, count) {
    if (tested !~ pattern) {
      print "README.md:" FNR ": no test checks the count of " count
      has_failed = 1
    }
  }

  FILENAME ~ /[.]expected$/ { tested = tested $0 "\n"; next }

  !/^[|]/ { column = 0 }
  column {
    for (i = column + 1; i < NF; i++) {
      if ($i ~ /^[0-9]+$/) check(" " $column " compromises: " $i " ", $i)
    }
  }

  /^[|]/ { for (i = 2; i < NF; i++) if ($i == "Compromises") column = i }

  {
    for (rest = $0; match(rest, /[0-9]+ (more )?request/); rest = substr(rest, RSTART + RLENGTH)) {
      count = substr(rest, RSTART, RLENGTH)
      sub(/ .*/, "", count)
      check(" " count " request", count)
    }
  }

  END { exit has_failed }
' bench/*.expected - || status=1

exit $status
