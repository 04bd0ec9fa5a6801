#!/bin/sh
# Plays scripts in which many slips wait on an office that has closed for good. Each takes seconds,
# and would take minutes if the repeats that the trace doesn't show were played one by one.
#
# The checksums come from a build that does play every repeat. If the trace is meant to change, make
# them again that way, which takes some minutes:
#
# 1. In src/backlogs.stet, add `and false` to the result of `is_front_hidden`, and run `stet build`.
# 2. In an empty folder, with the project's path for DIR, run
#    `PROGRAM=DIR/tmp/main sh DIR/test/closed_office.sh --checksums`.
# 3. Copy what it prints into the `check` lines, and undo the edit.
set -eu
. "$(dirname "$0")/helpers.sh"

mode=${1:-}
[ "$mode" = --checksums ] || ulimit -t 40

# desks COUNT
desks() {
  echo "offices registry $(seq -f desk%g -s ' ' 0 $(($1 - 1)))"
  echo 'step reserve by registry undo release'
}

# Each of 100 desks takes in 1,000 applications, and restarts 1,000 times.
restarts() {
  seq 0 99999 | awk '{
    print "submit shop" $1 " to desk" $1 % 100 " for reserve"
    print "crash desk" $1 % 100 " at " 1000 * (int($1 / 100) + 1) " down 5"
  }'
}

# check SCRIPT CHECKSUM
check() {
  sum=$("$PROGRAM" "$1" | cksum)
  if [ "$mode" = --checksums ]; then
    echo "check $1 '$sum'"
    return
  fi
  [ "$sum" = "$2" ] || { echo "$1 printed something else: $sum"; exit 1; }
}

{ desks 100; echo 'crash registry at 0 down forever'; restarts; } > restarts
check restarts '2543650761 50947589'

{
  desks 30
  seq 0 29 | awk '{ print "step file" $1 " by desk" $1 " undo unfile" $1 }'
  echo 'crash registry at 0 down forever'
  echo 'chaos 5 percent until 1000000'
  seq 0 99999 | awk '{
    print "submit shop" $1 " to desk" $1 % 30 " at " 10 * $1 " for file" $1 % 30 " reserve"
  }'
} > chaos
check chaos '3651062989 65561333'

# The registry accepts every slip before it closes, and its answers straggle in.
{
  desks 100
  echo 'crash registry at 2 down forever'
  restarts
  seq 0 99999 | awk '{ print "delay acceptance by " 1 + $1 * 7919 % 1000000 " for shop" $1 }'
} > answers
check answers '1464851989 69644154'

# The rest have no checksums.
[ "$mode" != --checksums ] || exit 0

# Two offers to an open office are 50,000 turns apart, and every answer to either crashes the desk.
{
  desks 2
  echo 'step file by desk1 undo unfile'
  echo 'crash registry at 0 down forever'
  echo 'crash desk0 before acceptance down 1 times 200000'
  seq 0 99999 | awk '{ print "submit shop" $1 " to desk0 for " ($1 % 50000 ? "reserve" : "file") }'
} > laps
[ "$("$PROGRAM" laps | grep -c 'desk0 *restarts')" = 200000 ]

# One desk restarts again and again, with a backlog of offers or of notices.
play stuck 'crash registry at 0 down forever' "$rush" 'crash desk at T down 2'
play completed 'crash annex at 0 down forever' "$rush" 'withdraw shopN at 0' 'crash desk at T down 2'
