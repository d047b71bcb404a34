#!/bin/sh
# Runs the built program on example/, and expects the reports and the review that README.md shows.
set -e

top=$(dirname "$0")/..

# Prints the README's block of text with this number.
shown() {
  awk -v wanted="$1" '/^```/ { on = ($0 == "```text" && ++seen == wanted); next } on' "$top/README.md"
}

check() {
  code=0
  "$PROGRAM" "$top/example/product" --licenses "$top/example/licenses" \
    --notices "$top/example/NOTICES.txt" "$@" > out || code=$?
  test "$code" = 1
}

check --policy "$top/example/policy.txt"
shown 1 | diff - out

check --policy "$top/example/policy.txt" --review
shown 2 | diff - out

shown 3 | cat "$top/example/policy.txt" - > policy
check --policy policy --all
shown 4 | diff - out
