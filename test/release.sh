#!/bin/sh
# Releases README.md's first two programs and the demo, from projects that import the package.
set -eu
. test/lib/importing.sh

# Every program in README.md has to be run. test/saving_loop.sh has the last of these.
awk '/^## / { heading = $0 } /^```stet/ { print heading }' README.md > "$work/headings"
diff - "$work/headings" <<'END'
## Using it
## Raising the budget
## Saving and resuming
END

stet run demo/main.stet > "$work/demo_output"

enter_new_project first
readme_block "Using it" stet > src/main.stet
readme_block "Using it" text > expected
check_release expected

enter_new_project budget
sed '/^fn main/,$d' ../first/src/main.stet > src/main.stet
readme_block "Raising the budget" stet >> src/main.stet
readme_block "Raising the budget" text > expected
check_release expected

enter_new_project demo
sed 's|^import tradeoff|import team/tradeoff|' "$package/demo/main.stet" > src/main.stet
check_release "$work/demo_output"
