#!/bin/sh
# Plays scripts that have many applications, and as many crashes or other faults. Each takes
# seconds, and would take minutes if the cost of one of them grew with the number of the others.
set -eu
. "$(dirname "$0")/helpers.sh"

# Restarts of an office that has a backlog of offers, finished slips, or people at its door.
play completed "$rush" 'crash registry at T down 2'
play completed 'crash desk at T down 6' "$trickle"
play 'completed|unwound' "$rush" 'chaos 5 percent until 1000000'
play 'completed|unwound' "$trickle" 'chaos 5 percent until 1000000'

# Fault lines that are for another message, or are used up, or whose time is past or yet to come.
play unwound "$trickle" 'refuse reserve for shopN'
play completed "$trickle" 'lose offer slip N'
play completed "$trickle" 'offices branchN' 'crash branchN before offer down 2'
play completed "$trickle" 'step stepN by desk irreversible' 'refuse stepN'
play completed "$rush" 'duplicate message after N'
play completed "$trickle" 'delay offer by 1 until T'
play completed "$trickle" 'lose offer since T'

# Every slip comes to rest, with no storm of retries to overflow the 200 MB that head lets through.
{ town 20000; echo 'chaos 5 percent until 1000000'; } > crowd
at_rest=$("$PROGRAM" crowd | head -c 200000000 | grep -cE '^shop[0-9]+: (completed|unwound|waiting)')
[ "$at_rest" = 20000 ]

# The same when they're all handed in at once. It takes a few seconds.
{ town 20000 0; echo 'chaos 5 percent until 1000000'; } > rush
at_rest=$(ulimit -t 30; "$PROGRAM" rush | grep -cE '^shop[0-9]+: (completed|unwound|waiting)')
[ "$at_rest" = 20000 ]

# Every application has a line of its own that refuses it.
{ town 50000; seq -f 'refuse permit for shop%g' 50000; } > singled_out
[ "$(ulimit -t 30; "$PROGRAM" singled_out | grep -cE '^shop[0-9]+: unwound')" = 50000 ]
