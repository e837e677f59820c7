#!/bin/sh
# Checks that the example in README.md runs as it's shown.
set -eu
root=$(dirname "$0")/..

# Prints the indented block that follows the line with this TEXT.
block_after() {
  awk -v text="$1" '
    !found { found = index($0, text); next }
    /^$/ { if (started) gap = "\n"; next }
    !/^    / { exit }
    { print gap substr($0, 5); gap = ""; started = 1 }
  ' "$root/README.md"
}

block_after 'has this scenario:' | diff - "$root/examples/one-night.txt"
"$PROGRAM" "$root/examples/one-night.txt" > out
block_after 'It prints this report:' | diff - out
