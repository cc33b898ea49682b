# What the scripts share: a folder to work in, which is removed at the end, and a way to fail.

work=$(mktemp -d)
trap 'rm -rf "$work"' EXIT

fail() {
  echo "$1" >&2
  exit 1
}
