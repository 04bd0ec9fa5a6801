#!/bin/sh
# Plays scripts that have many applications, and as many withdrawals or resumes. Each takes seconds,
# and would take minutes if the cost of one of them grew with the number of the others.
set -eu
. "$(dirname "$0")/helpers.sh"

# Every application is withdrawn: at once, on a bad day, and among many offices.
withdrawals='withdraw shopN at 0'
play withdrawn "$rush" "$withdrawals" 'lose offer until 1'
play 'completed|withdrawn' "$rush" "$withdrawals" 'chaos 5 percent until 1000000'
play completed 'offices branchN' "$trickle" 'withdraw shopN at T'

# Every slip waits, and its holder is down when two people come. The first names the wrong office.
play completed 'step permit by desk irreversible' 'step publish by registry or annex irreversible' \
  'submit shopN to desk for permit publish' 'refuse publish until 10' \
  'crash registry at 10 down forever' 'crash desk at 10 down 10' \
  'resume shopN at 11 with desk' 'resume shopN at 12 with annex'
