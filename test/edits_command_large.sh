#!/bin/sh
# Runs `edits` on 100,000 different records, each of which 100 replacements have changed. It takes
# about as long as `show`, but would take minutes if each edit were left out in turn.
set -eu

{
  echo 'nodes ann'
  seq 100000 | sed 's/.*/ann: enter r& "t=& x"/'
  echo "ann: bulk replace x with '$(seq -f 'w%g.' 10 108 | tr -d '\n')' in t"
  seq 10 108 | sed 's/.*/ann: bulk replace w&. with v&. in t/'
  echo 'ann: correct ann/r7 t=attic'
  echo 'edits ann'
  echo 'edits ann ann#100050'
  echo 'ann: undo ann#100050'
  echo 'trace ann ann/r9'
} > script

timeout 60 "$PROGRAM" script > out
[ "$(grep -c 'undoing it would change 99,999 records$' out)" = 101 ]
[ "$(grep -c '^ann/r[0-9]* .*v57\.v58\.v59\..*v57\.w58\.v59\.' out)" = 99999 ]
grep -q '^ann/r9 t = "9 v10\..*v57\.w58\.v59\.' out
grep -q 'undone by ann#100102$' out
