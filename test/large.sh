#!/bin/sh
# Runs a million values in each group through each layout. The values are spread evenly from 100 to
# 200, and those after are 1 higher, which is far more than chance would give.
set -eu

generate() {
  awk -v shift="$1" -v prefix="$2" -v per_id="$3" 'BEGIN {
    for (i = 0; i < 1000000; i++) {
      if (per_id) printf "%s%d ", prefix, i / per_id
      printf "%.3f\n", 100 + shift + (i * 7919 % 100000) / 1000
    }
  }'
}

check() {
  "$PROGRAM" before after --budget 2000 "$@" > out
  for pattern in '^Before: 1,000,000 values' '^after - before  *1\.00' ' 0 of 2,000 relabelings' \
    '^Verdict: different'; do
    grep -q "$pattern" out || { echo "expected '$pattern' with '$*', but got:"; cat out; exit 1; }
  done
}

generate 0 '' 0 > before
generate 1 '' 0 > after
check

generate 0 p 1 > before
generate 1 p 1 > after
check --pairs

generate 0 b 10 > before
generate 1 a 10 > after
check --clusters

# Two pairs, whose lines take turns.
generate 0 '' 0 | awk '{ print "host" NR % 2, $0 }' > before
generate 1 '' 0 | awk '{ print "host" NR % 2, $0 }' > after
timeout 20 "$PROGRAM" before after --pairs > out || { echo "two long pairs: exit code $?"; exit 1; }
grep -q '^Before: 1,000,000 values in 2 pairs' out

# One line in a million is changed by the sed command $1, and has to be refused with the words $2.
check_refused() {
  sed "765432$1" whole > after
  code=0
  "$PROGRAM" before after ${3-} > out 2>&1 || code=$?
  [ "$code" = 1 ] && grep -q "after:765432: .*$2" out || { echo "$1: $code"; cat out; exit 1; }
}

generate 0 b 10 > before
generate 1 a 10 > whole
check_refused 's/^/#/' 'rename the id' --clusters
check_refused 'y/ ./;,/' 'decimal point' --clusters
check_refused 's/^/# note\r/' 'carriage return' --clusters

generate 0 '' 0 > before
generate 1 '' 0 > whole
check_refused 's/^/# note\r/' 'carriage return'
