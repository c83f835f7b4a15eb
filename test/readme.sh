#!/bin/sh
# Runs README.md's examples as a new user would, in a program that adds this package.
set -eu

package=$PWD
work=$(mktemp -d)
trap 'rm -rf "$work"' EXIT
cd "$work"
stet new walk tool empty > /dev/null
cd walk
stet add "$package" games/movenow > /dev/null

# Prints the README's nth block of Stet code.
example() {
  awk -v n="$1" '/^```$/ { inside = 0 } inside && seen == n; /^```stet$/ { inside = 1; seen++ }' \
    "$package/README.md"
}

# Runs the program, and compares what it prints with the arguments, a line for each.
expect_lines() {
  stet run > "$work/printed"
  printf '%s\n' "$@" | diff - "$work/printed"
}

example 1 > src/main.stet
expect_lines 'to 3' 'to 2' 'to 18' 'to 17' 'home'

# The second example replaces the first one's main.
{ example 1 | sed '/^fn main/,$d'; example 2; } > src/main.stet
expect_lines 'to 3' 'to 2' 'to 18' 'to 19' 'home'

example 3 > src/main.stet
expect_lines \
  'Ann to 1 in lane 0' 'Bob to 3 in lane 0' \
  'Ann to 2 in lane 0' 'Bob to 3 in lane 1' \
  'Ann to 3 in lane 0' 'Bob to 2 in lane 1' \
  'Ann to 4 in lane 0' 'Bob to 1 in lane 1' \
  'Bob to 0 in lane 1' 'Bob to 0 in lane 0'
