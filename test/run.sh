#!/bin/sh
# Runs a short session through the built program, $PROGRAM, in an empty folder.
set -eu

printf '..\n..\n' > grid
printf '%s\n' at am to me no on an > words
printf '%s\n' 'enter 1 2 t' 'enter 2 2 q' undo 'show 1D' | "$PROGRAM" grid words > out
diff - out <<'END'
20 candidates in 4 slots
4 candidates in 4 slots
dead end at 3A: no candidates in 4 slots
4 candidates in 4 slots
AN
END

code=0
"$PROGRAM" grid missing 2> err || code=$?
test "$code" = 2
grep -q 'no such file or folder' err

code=0
"$PROGRAM" grid words < /dev/null > /dev/full 2> err || code=$?
test "$code" = 2
grep -q 'the disk is full' err

code=0
"$PROGRAM" grid words < . > out 2> err || code=$?
test "$code" = 2
grep -q "standard input.*it's a folder" err
