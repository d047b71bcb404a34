#!/bin/sh
# Runs the built program on example/, and expects the report that README.md shows.
set -e

top=$(dirname "$0")/..
code=0
"$PROGRAM" "$top/example/product" --licenses "$top/example/licenses" \
  --policy "$top/example/policy.txt" --notices "$top/example/NOTICES.txt" > out || code=$?
sed -n '/^```text$/,/^```$/p' "$top/README.md" | grep -v '^```' | diff - out
test "$code" = 1
