#!/usr/bin/env bash
# Runs `edits` on descriptions in which many terms are replaced, though no replacement finds or
# alters another's text. It should take about twice as long as `show` at most. The limit here is
# three times, in any of three tries, since other scripts run beside this one.
set -eu

cpu_seconds() {
  local LC_ALL=C TIMEFORMAT=%U
  { cat start; echo "$1 ann"; } > script
  { time "$PROGRAM" script > "$1.out" 2>&3; } 3>&2 2>&1
}

# Takes these settings, each as NAME=VALUE:
#   records      how many descriptions there are
#   terms        how many terms there are, each with its own replacement
#   per_record   how many of them each description has
#   shape        what a term looks like, where each # is a random letter
#   gap          what separates the terms in a description
#   replacement  what follows `bulk replace`, where @ is the term and # is its number
compare_with_show() {
  local records=20000 terms=100 per_record=30 shape='##########' gap=' and the ' replacement
  local "$@"
  awk -v records="$records" -v count="$terms" -v used="$per_record" -v term="$shape" \
    -v gap="$gap" -v replacement="$replacement" 'BEGIN {
    srand(1)
    for (i = 0; i < count; i++) {
      do {
        terms[i] = term
        while (sub(/#/, substr("aeinorst", 1 + int(rand() * 8), 1), terms[i])) {}
      } while (taken[terms[i]]++)
    }
    print "nodes ann"
    for (record = 0; record < records; record++) {
      printf "ann: enter r%d \"t=", record
      for (i = 0; i < used; i++) {
        j = i + int(rand() * (count - i))
        chosen = terms[j]; terms[j] = terms[i]; terms[i] = chosen
        uses[chosen]++
        printf "%s%s", (i ? gap : " "), chosen
      }
      print " \""
    }
    for (i = 0; i < count; i++) {
      line = replacement; gsub(/#/, i, line); gsub(/@/, terms[i], line)
      print "ann: bulk replace " line " in t"
      print uses[terms[i]] + 0 > "counts"
    }
  }' > start

  for _ in 1 2 3; do
    show=$(cpu_seconds show)
    edits=$(cpu_seconds edits)
    sed -n 's/.*would change \([0-9,]*\) record.*/\1/p' edits.out | tr -d , | cmp - counts
    if awk "BEGIN { exit !($edits <= 3 * $show) }"; then return; fi
  done
  echo "$*: edits took $edits s, and show $show s"
  code=1
}

code=0
compare_with_show records=100000 replacement='@ with "@ (#)"'
compare_with_show records=100000 replacement='@ with W#X'

# Other ways to replace a term, terms of several words, long descriptions, and a large thesaurus.
compare_with_show gap=', ' replacement='@ with "#: @"'
compare_with_show gap=' ' replacement='" @ " with " @ (#) "'
compare_with_show replacement='@ with ""'
compare_with_show shape='## ###### ##' gap=', ' replacement='"@" with "@ (#)"'
compare_with_show records=500 terms=300 per_record=300 replacement='@ with W#X'
compare_with_show records=500 terms=10000 replacement='@ with W#X'
exit "$code"
