#!/bin/sh
# Runs `why` on 100,000 records after 200 renames of places, only one of which matches each.
set -eu

{
  echo 'nodes ann bo'
  echo 'offline bo'
  echo 'bo: enter coin*100000 place=Bombay'
  seq 199 | sed 's/.*/ann: bulk set place=new& where place=old&/'
  echo 'ann: bulk set place=Mumbai where place=Bombay'
  echo 'online bo'
  echo 'settle'
  echo 'why ann'
} > script

timeout 120 "$PROGRAM" script > out
[ "$(grep -c '^bo/coin-[0-9]* place = "Mumbai"$' out)" = 100000 ]
[ "$(grep -c '^  \* ann#200  *bulk set place="Mumbai" where place="Bombay"$' out)" = 100000 ]
[ "$(grep -c '^    and 199 more that changed nothing$' out)" = 100000 ]
[ "$(wc -l < out)" -eq 500004 ]
