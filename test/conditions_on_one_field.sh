#!/bin/sh
# Runs 80,000 bulk edits that all test and change one field. It takes a few seconds, but would take
# hours if each test replayed the edits before it.
set -eu

edits() {
  seq "$1" "$2" | while read -r number; do
    echo "ann: bulk replace a$number. with a$((number + 1)). in code where code~a$number."
    echo "bo: bulk replace b$number. with b$((number + 1)). in code where code~b$number."
    echo "$3"
  done
}

{
  echo 'nodes ann bo cy'
  echo 'ann: enter vase*10 code=a1.b1.c1.'
  echo 'settle'
  echo 'offline cy'
  echo 'cy: bulk replace c1. with c2. in code where code=a1.b1.c1.'
  edits 1 20000 ''            # Neither sees any of the other's edits.
  echo 'settle'
  edits 20001 40000 'wait 1'  # Each sees the other's a little late.
  echo 'online cy'
  echo 'settle'
  echo 'show'
} > script

timeout 60 "$PROGRAM" script > out
grep -qxF 'catalog at ann, bo, cy (80,011 operations)' out
[ "$(grep -c ' a40001\.b40001\.c2\.$' out)" = 10 ]
