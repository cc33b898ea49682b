#!/bin/sh
# Users plan their solver's time by README.md, so its counts have to agree with those that are tested.
set -eu

status=0

# It has to show each costly search.
for count in $(sed 's/.*: \([0-9]*\) requests.*/\1/' bench/costly.expected | sort -un); do
  if ! tr -d , < README.md | grep -Eq "\| $count \|| $count requests"; then
    echo "README.md doesn't show the search that takes $count requests"
    status=1
  fi
done

exit $status
