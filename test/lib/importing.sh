# Helpers for the scripts that use the package as a user does, from a project of their own. This
# project's own release can pass while theirs is refused.
. test/lib/setup.sh

package=$PWD

# Prints the blocks in this language that are directly under this heading of README.md.
readme_block() {
  awk -v heading="$1" -v fence="\`\`\`$2" '
    sub(/^##+ /, "") { is_in_section = ($0 == heading) }
    /^```/ { is_in_block = (is_in_section && $0 == fence); next }
    is_in_block { print; has_printed = 1 }
    END { exit !has_printed }
  ' "$package/README.md" || fail "README.md has no $2 block under \"$1\""
}

# Goes to a new project with this name, which has only added the package.
enter_new_project() {
  cd "$work"
  stet new "$1" tool empty > /dev/null
  cd "$1"
  stet add "$package" team/tradeoff > /dev/null
}

# Checks that the project's program prints just what's in this file, before its release and after.
check_release() {
  stet run > printed
  diff "$1" printed
  stet release
  out/main > printed
  diff "$1" printed
}
