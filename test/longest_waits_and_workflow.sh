#!/bin/sh
# Plays one application through the longest waits that a script allows, and one through 1,000 steps.
set -eu
. "$(dirname "$0")/helpers.sh"

{
  town 1
  echo 'crash registry at 1000000 down 1000000'
  echo 'delay message by 1000000 until 1000000'
  echo 'lose acceptance times 1000000'
} > slow
[ "$("$PROGRAM" slow | grep -cE ' and does |^shop1: completed$')" = 4 ]

{
  echo 'offices office0 office1'
  seq 1000 | awk '{ print "step do" $1 " by office" $1 % 2 " undo undo" $1 }'
  echo "submit tower to office0 for $(seq -f do%g -s ' ' 1000)"
  echo 'refuse do1000'
} > long
seq -f undo%g 999 -1 1 > expected
"$PROGRAM" long | awk '/^  undo/ { print $1 }' | diff expected -
