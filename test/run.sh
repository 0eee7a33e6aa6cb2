#!/bin/sh
# Tests the output and exit codes of the built program, $PROGRAM. It runs in an empty folder.
set -eu

# Runs a command, saves what it prints in the files out and err, and checks its exit code.
expect_exit() {
  expected_code=$1
  shift
  code=0
  "$@" > out 2> err || code=$?
  if [ "$code" != "$expected_code" ]; then
    echo "$*: expected exit code $expected_code, but got $code: $(cat err)"
    exit 1
  fi
}

expect_text() {
  grep -qF -- "$2" "$1" || { echo "expected '$2' in $1, but got: $(cat "$1")"; exit 1; }
}

mkdir runs
printf '# material: Gypsum\ntemperature,mass\n0,10\n100,10\n150,8\n400,8\n' > runs/a.csv
expect_exit 0 "$PROGRAM" runs
expect_text out 'a.csv: 1 step. Gypsum so far: 1 curve, 1 step, average onsets 100.0 °C'

# Odd things in the folder are rejected one by one, and don't hang the program or stop it.
mkfifo runs/pipe
ln -s nowhere runs/broken
cp runs/a.csv secret.csv
ln -s ../secret.csv runs/outside
expect_exit 1 "$PROGRAM" runs
expect_text out 'Gypsum         1      1  100.0 (1)'
expect_text out "pipe: rejected: can't be read"
expect_text out "broken: rejected: can't be read: no such file or folder"
expect_text out "outside: rejected: can't be read"

# Lost output mustn't look like a rejected run.
if [ -w /dev/full ]; then
  expect_exit 3 sh -c '"$PROGRAM" runs > /dev/full'
  expect_text err 'output was lost'
fi

expect_exit 2 "$PROGRAM" missing
expect_text err 'no such file or folder'

expect_exit 0 "$PROGRAM" --help
expect_text out usage
