#!/usr/bin/env bash
# Runs `edits` on descriptions in which many terms are replaced, though no replacement finds or
# alters another's text. It should take about twice as long as `show` at most. The limit here is
# three times, in any of three tries, since other scripts run beside this one.
set -eu

cpu_seconds() {
  local LC_ALL=C TIMEFORMAT=%U
  { cat start; echo "$1 ann"; } > script
  { time "$PROGRAM" script > "$1.out" 2>&3; } 3>&2 2>&1
}

# Each # in `term` is a random letter. In `replacement`, @ is the term and # is its number.
try() {
  awk -v records="$1" -v used="$2" -v count="$3" -v term="$4" -v gap="$5" -v replacement="$6" 'BEGIN {
    srand(1)
    for (i = 0; i < count; i++) {
      do {
        terms[i] = term
        while (sub(/#/, substr("aeinorst", 1 + int(rand() * 8), 1), terms[i])) {}
      } while (taken[terms[i]]++)
    }
    print "nodes ann"
    for (record = 0; record < records; record++) {
      printf "ann: enter r%d \"t=", record
      for (i = 0; i < used; i++) {
        j = i + int(rand() * (count - i))
        chosen = terms[j]; terms[j] = terms[i]; terms[i] = chosen
        uses[chosen]++
        printf "%s%s", (i ? gap : " "), chosen
      }
      print " \""
    }
    for (i = 0; i < count; i++) {
      line = replacement; gsub(/#/, i, line); gsub(/@/, terms[i], line)
      print "ann: bulk replace " line " in t"
      print uses[terms[i]] + 0 > "counts"
    }
  }' > start

  for _ in 1 2 3; do
    show=$(cpu_seconds show)
    edits=$(cpu_seconds edits)
    sed -n 's/.*would change \([0-9,]*\) record.*/\1/p' edits.out | tr -d , | cmp - counts
    if awk "BEGIN { exit !($edits <= 3 * $show) }"; then return; fi
  done
  echo "$*: edits took $edits s, and show $show s"
  code=1
}

code=0
try 100000 30 100 '##########' ' and the ' '@ with "@ (#)"'
try 100000 30 100 '##########' ' and the ' '@ with W#X'

# Other ways to replace a term, terms of several words, long descriptions, and a large thesaurus.
try 20000 30 100 '##########' ', ' '@ with "#: @"'
try 20000 30 100 '##########' ' ' '" @ " with " @ (#) "'
try 20000 30 100 '##########' ' and the ' '@ with ""'
try 20000 30 100 '## ###### ##' ', ' '"@" with "@ (#)"'
try 500 300 300 '##########' ' and the ' '@ with W#X'
try 500 30 10000 '##########' ' and the ' '@ with W#X'
exit "$code"
