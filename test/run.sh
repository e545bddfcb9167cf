#!/bin/sh
# Tests the output and exit codes of the built program, $PROGRAM. It runs in an empty folder.
set -eu

# Runs a command, saves what it prints in the files out and err, and checks its exit code.
expect_exit() {
  expected_code=$1
  shift
  code=0
  "$@" > out 2> err || code=$?
  if [ "$code" != "$expected_code" ]; then
    echo "$*: expected exit code $expected_code, but got $code: $(cat err)"
    exit 1
  fi
}

expect_text() {
  grep -qF -- "$2" "$1" || { echo "expected '$2' in $1, but got: $(cat "$1")"; exit 1; }
}

printf 'id,description,kind,units\nT2,Chiller 2 supply temperature,AI,F\n' > schedule.csv
printf 'name,kind,units\nB1CH02SWT,AI,F\nB1CH02SP,AO,F\n' > controller.csv
printf 'id,name\nT2,B1CH02SWT\n' > confirmed.csv
expect_exit 0 "$PROGRAM" schedule.csv controller.csv confirmed.csv
expect_text out 'T2  Chiller 2 supply temperature  B1CH02SWT'

printf 'id,name\nT2,B1CH02SP\n' > confirmed.csv
expect_exit 1 "$PROGRAM" schedule.csv controller.csv confirmed.csv
expect_text err "can't be paired"

expect_exit 2 "$PROGRAM" schedule.csv missing.csv
expect_text err 'no such file or folder'

expect_exit 0 "$PROGRAM" --help
expect_text out usage
