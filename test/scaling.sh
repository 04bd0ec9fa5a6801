#!/bin/sh
# Plays scripts that have many applications and as many mishaps. Each takes a second or two, and
# would take minutes if the cost of one application or mishap grew with the number of the others.
set -eu
count=100000
ulimit -t 30

# Prints the line for each number up to $count, with that number for N, and five times it for T.
many() {
  seq "$count" | sed "s/.*/& $1/" | awk '{
    for (i = 2; i <= NF; i++) {
      printf "%s ", $i == "T" ? 5 * $1 : $i ~ /N$/ ? substr($i, 1, length($i) - 1) $1 : $i
    }
    print ""
  }'
}

# play ENDING LINE...: plays the lines, and expects every application to have such an ending.
# A line with an N or a T stands for many.
play() {
  ending=$1
  shift
  {
    echo 'offices desk registry annex'
    echo 'step reserve by registry or annex undo release'
    for line; do
      case $line in *[NT]*) many "$line" ;; *) echo "$line" ;; esac
    done
  } > script
  ended=$("$PROGRAM" script | grep -cE "^shop[0-9]+: ($ending)") || true
  [ "$ended" = "$count" ] || { echo "only $ended ended as expected: $*"; exit 1; }
}

rush='submit shopN to desk for reserve'
trickle='submit shopN to desk at T for reserve'

# Restarts of an office that has a backlog of offers, finished slips, or people at its door.
play stuck 'crash registry at 0 down forever' "$rush" 'crash desk at T down 2'
play completed "$rush" 'crash registry at T down 2'
play completed 'crash desk at T down 6' "$trickle"
play 'completed|unwound' "$rush" 'chaos 5 percent until 1000000'
play 'completed|unwound' "$trickle" 'chaos 5 percent until 1000000'

# Fault lines that are for another message, or are used up, or whose time is past or yet to come.
play unwound "$trickle" 'refuse reserve for shopN'
play completed "$trickle" 'lose offer slip N'
play completed "$trickle" 'offices branchN' 'crash branchN before offer down 2'
play completed "$trickle" 'step stepN by desk irreversible' 'refuse stepN'
play completed "$rush" 'duplicate message after N'
play completed "$trickle" 'delay offer by 1 until T'
play completed "$trickle" 'lose offer since T'

# Every application is withdrawn: on a bad day, among many offices, and with a backlog of notices.
withdrawals='withdraw shopN at 0'
play withdrawn "$rush" "$withdrawals" 'lose offer until 1'
play 'completed|withdrawn' "$rush" "$withdrawals" 'chaos 5 percent until 1000000'
play completed 'offices branchN' "$trickle" 'withdraw shopN at T'
play completed 'crash annex at 0 down forever' "$rush" "$withdrawals" 'crash desk at T down 2'

# Every slip waits, and its holder is down when two people come. The first names the wrong office.
play completed 'step permit by desk irreversible' 'step publish by registry or annex irreversible' \
  'submit shopN to desk for permit publish' 'refuse publish until 10' \
  'crash registry at 10 down forever' 'crash desk at 10 down 10' \
  'resume shopN at 11 with desk' 'resume shopN at 12 with annex'
