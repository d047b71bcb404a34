#!/bin/sh
# Runs the commands that README.md shows, and expects the output that it shows for each.
set -e

top=$(dirname "$0")/..
cp -R "$top/example" .
mkdir tmp
ln -s "$PROGRAM" tmp/noticecheck

# Prints the README's block of this kind that has this number.
shown() {
  awk -v mark="\`\`\`$1" -v wanted="$2" '/^```/ { on = ($0 == mark && ++seen == wanted); next } on' \
    "$top/README.md"
}

for number in 1 2 3; do
  code=0
  shown sh "$number" | sh > out || code=$?
  test "$code" = 1
  shown text "$number" | diff - out
done
