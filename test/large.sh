#!/bin/sh
# Runs 100,000 records and 101 bulk edits through the built program, on a bad network.
set -eu

{
  echo 'nodes ann bo cy'
  echo 'faults loss=30 duplicate=10 delay=3'
  echo 'ann: enter vase*50000 place=Bombay'
  echo 'settle'
  echo 'offline bo'
  for number in $(seq 100); do echo "ann: bulk set shelf=$number where place=Bombay"; done
  echo 'ann: bulk set place=Mumbai where place=Bombay'
  echo 'ann: enter map place=Bombay'
  echo 'bo: enter coin*49999 place=Bombay'
  echo 'bo: correct ann/vase-7 shelf=attic'
  echo 'online bo'
  echo 'crash cy after 20000'
  echo 'settle'
  echo 'restart cy'
  echo 'settle'
  echo 'show'
  echo 'trace cy bo/coin-49999 place'
} | "$PROGRAM" > out

expect_lines() {
  count=$(grep -c -- "$2" out || true)
  [ "$count" = "$1" ] || { echo "expected $1 lines that match '$2', but got $count"; exit 1; }
}

expect_lines 2 '^settled .* 1 crash)$'
expect_lines 1 '^catalog at ann, bo, cy (100,102 operations)$'
expect_lines 99998 ' Mumbai  100$'
expect_lines 1 '^ann/vase-7  *Mumbai  attic$'
expect_lines 1 '^ann/map  *Bombay$'
expect_lines 1 '^  \* ann#50101 '
