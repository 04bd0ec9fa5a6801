#!/bin/sh
# Tests the output and exit codes of the built program, $PROGRAM. It runs in an empty folder.
set -eu

cat > script <<END
offices desk registry
step reserve by registry undo release
submit bakery to desk for reserve
END
"$PROGRAM" script > out
grep -qx 'bakery: completed' out

code=0
"$PROGRAM" missing 2> err || code=$?
[ "$code" = 2 ]
grep -q 'no such file or folder' err

if [ -w /dev/full ]; then
  code=0
  "$PROGRAM" script > /dev/full 2> err || code=$?
  [ "$code" = 3 ]
  grep -q 'the output is incomplete' err
fi

seq -f 'submit shop%g to desk for reserve' 5000 | cat script - > crowd
{ "$PROGRAM" crowd 2> err || echo $? > code; } | head -1 > out
[ "$(cat code)" = 141 ]

"$PROGRAM" --help | grep -q usage
