#!/bin/sh
# Runs the built program, $PROGRAM, on many applications, the longest waits and a long workflow.
set -eu

# town APPLICATIONS [TICKS BETWEEN THEM]
town() {
  cat <<END
offices desk registry annex fire permits
step reserve by registry or annex undo release
step inspect by fire undo cancel
step permit by permits irreversible
END
  seq "$1" | awk -v gap="${2:-5}" \
    '{ print "submit shop" $1 " to desk at " gap * $1 " for permit reserve inspect" }'
}

# Every slip comes to rest, with no storm of retries to overflow the 200 MB that head lets through.
{ town 20000; echo 'chaos 5 percent until 1000000'; } > crowd
at_rest=$("$PROGRAM" crowd | head -c 200000000 | grep -cE '^shop[0-9]+: (completed|unwound|waiting)')
[ "$at_rest" = 20000 ]

# The same when they're all handed in at once. It takes a few seconds.
{ town 20000 0; echo 'chaos 5 percent until 1000000'; } > rush
at_rest=$(ulimit -t 30; "$PROGRAM" rush | grep -cE '^shop[0-9]+: (completed|unwound|waiting)')
[ "$at_rest" = 20000 ]

# Every application has a line of its own that refuses it.
{ town 50000; seq -f 'refuse permit for shop%g' 50000; } > singled_out
[ "$(ulimit -t 30; "$PROGRAM" singled_out | grep -cE '^shop[0-9]+: unwound')" = 50000 ]

{
  town 1
  echo 'crash registry at 1000000 down 1000000'
  echo 'delay message by 1000000 until 1000000'
  echo 'lose acceptance times 1000000'
} > slow
[ "$("$PROGRAM" slow | grep -cE ' and does |^shop1: completed$')" = 4 ]

{
  echo 'offices office0 office1'
  seq 1000 | awk '{ print "step do" $1 " by office" $1 % 2 " undo undo" $1 }'
  echo "submit tower to office0 for $(seq -f do%g -s ' ' 1000)"
  echo 'refuse do1000'
} > long
seq -f undo%g 999 -1 1 > expected
"$PROGRAM" long | awk '/^  undo/ { print $1 }' | diff expected -
