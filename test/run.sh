#!/bin/sh
# Tests the output and exit codes of the built program, $PROGRAM. It runs in an empty folder.
set -eu

# Runs a command, saves what it prints in the files out and err, and checks its exit code.
expect_exit() {
  expected_code=$1
  shift
  code=0
  "$@" > out 2> err || code=$?
  if [ "$code" != "$expected_code" ]; then
    echo "$*: expected exit code $expected_code, but got $code: $(cat err)"
    exit 1
  fi
}

expect_text() {
  grep -qF -- "$2" "$1" || { echo "expected '$2' in $1, but got: $(cat "$1")"; exit 1; }
}

cat > script <<'END'
nodes ann bo
faults loss=40 duplicate=20 delay=5 crash=10
offline bo
ann: bulk set place=Mumbai where place=Bombay
bo: enter coin*50 place=Bombay
online bo
settle
show
END
expect_exit 0 "$PROGRAM" script
expect_text out 'catalog at ann, bo (51 operations)'
[ "$(grep -c '^bo/coin-[0-9]* *Mumbai$' out)" = 50 ]

if [ -w /dev/full ]; then
  expect_exit 3 sh -c '"$PROGRAM" script > /dev/full'
  expect_text err 'the output is incomplete'
fi

echo 'nodes ann ann' > script
expect_exit 1 "$PROGRAM" script
expect_text err 'line 1: two nodes are called ann'

printf 'nodes \377\n' > script
expect_exit 2 "$PROGRAM" script
expect_text err "isn't UTF-8"

expect_exit 2 "$PROGRAM" missing
expect_text err 'no such file or folder'

expect_exit 0 "$PROGRAM" --help
expect_text out usage
