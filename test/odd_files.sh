#!/bin/sh
# Runs the built program on links, a pipe and odd names, which the simulated disk can't fully show.
set -e

mkdir licenses tree elsewhere
echo 'Anyone may copy this file.' > licenses/Free.txt
: > notices
echo 'folder . = Free' > tree/policy
echo '// Anyone may copy this file.' > tree/good.c
cp tree/good.c "tree/$(printf 'caf\351.c')"
echo 'int unchecked;' > elsewhere/a.c
ln -s good.c tree/inside.c
ln -s "$(pwd -P)/tree/good.c" tree/absolute.c
ln -s pipe.c tree/to_pipe.c
ln -s nowhere.c tree/dangling.c
ln -s ../elsewhere tree/outside
mkfifo tree/pipe.c

code=0
"$PROGRAM" tree --licenses licenses --policy tree/policy --notices notices --all > out || code=$?
diff - out <<'END'
absolute.c: exact: Free
caf�.c: exact: Free
dangling.c: skipped: a link that leads to nothing outside the tree
good.c: exact: Free
inside.c: exact: Free
outside: unreadable: a link that may lead out of the tree, and isn't followed
pipe.c: skipped: not a regular file
policy: skipped: one of the check's own inputs
to_pipe.c: skipped: a link that leads to nothing outside the tree

Files: 4 exact, 1 unreadable, 4 skipped.
Left out of the notices: 0 holders, 0 libraries.
END
test "$code" = 2
