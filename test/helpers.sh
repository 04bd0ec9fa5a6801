# What the tests beside this file share, to write large scripts and play them on $PROGRAM.
count=100000

# Prints the line for each number up to $count, with that number for N, and five times it for T.
many() {
  seq "$count" | sed "s/.*/& $1/" | awk '{
    for (i = 2; i <= NF; i++) {
      printf "%s ", $i == "T" ? 5 * $1 : $i ~ /N$/ ? substr($i, 1, length($i) - 1) $1 : $i
    }
    print ""
  }'
}

# play ENDING LINE...: plays the lines, and expects every application to have such an ending.
# A line with an N or a T stands for many.
play() {
  ending=$1
  shift
  {
    echo 'offices desk registry annex'
    echo 'step reserve by registry or annex undo release'
    for line; do
      case $line in *[NT]*) many "$line" ;; *) echo "$line" ;; esac
    done
  } > script
  ended=$(ulimit -t 30; "$PROGRAM" script | grep -cE "^shop[0-9]+: ($ending)") || true
  [ "$ended" = "$count" ] || { echo "only $ended ended as expected: $*"; exit 1; }
}

rush='submit shopN to desk for reserve'
trickle='submit shopN to desk at T for reserve'

# town APPLICATIONS [TICKS BETWEEN THEM]
town() {
  cat <<END
offices desk registry annex fire permits
step reserve by registry or annex undo release
step inspect by fire undo cancel
step permit by permits irreversible
END
  seq "$1" | awk -v gap="${2:-5}" \
    '{ print "submit shop" $1 " to desk at " gap * $1 " for permit reserve inspect" }'
}
