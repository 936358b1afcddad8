#!/bin/sh
# Runs two million values in each group through each layout, with --percentile. The values are
# spread evenly from 100 to 200, and those after are 1 higher. Each run should take under ten
# seconds on four cores, so the time limit only catches one that's far too slow.
set -eu

# Without --thorough, $PROGRAM is a development build, which has no vectors and would take minutes.
program=$PWD/built
(cd "$TREE" && stet build -o "$program")

# $3 is an awk expression for the id of value number i, which is at `rank` once they're sorted.
generate() {
  awk -v shift="$1" -v prefix="$2" 'BEGIN {
    for (i = 0; i < 2000000; i++) {
      rank = i * 7919 % 2000000
      if (prefix) printf "%s%d ", prefix, '"$3"'
      printf "%.3f\n", 100 + shift + int(rank / 20) / 1000
    }
  }'
}

check() {
  verdict=$1
  percentile=$2
  estimate=$3
  shift 3
  timeout 60 "$program" before after --percentile "$percentile" "$@" > out
  for pattern in '^Before: 2,000,000 values' "^p$percentile before  *$estimate  " \
    '^after - before  *1\.00' ' of 2,000 relabelings' "^Verdict: $verdict"; do
    grep -q "$pattern" out || { echo "expected '$pattern' with '$*', but got:"; cat out; exit 1; }
  done
}

generate 0 '' 0 > before
generate 1 '' 0 > after
check different 99.9 199.8990

generate 0 p i > before
generate 1 p i > after
check different 50 150.00 --pairs

# Twenty clusters that don't overlap, so that a trial's median can be anywhere among the values.
generate 0 b 'rank / 100000' > before
generate 1 a 'rank / 100000' > after
check 'within chance' 50 150 --clusters
