#!/bin/sh
# Tests the output and exit codes of the built program, $PROGRAM. It runs in an empty folder.
set -eu

# Runs a command, saves what it prints in the files out and err, and checks its exit code.
expect_exit() {
  expected_code=$1
  shift
  code=0
  "$@" > out 2> err || code=$?
  if [ "$code" != "$expected_code" ]; then
    echo "$*: expected exit code $expected_code, but got $code: $(cat err)"
    exit 1
  fi
}

expect_text() {
  grep -qF -- "$2" "$1" || { echo "expected '$2' in $1, but got: $(cat "$1")"; exit 1; }
}

printf ',a,b,Total\nx,2,10,12\ny,20,30,50\nz,40,50,90\nTotal,62,90,152\n' > in
printf ',a,b,Total\nx,S,S,12\ny,S,S,50\nz,40,50,90\nTotal,62,90,152\n' > expected
expect_exit 0 "$PROGRAM" release in
diff expected out

expect_exit 1 "$PROGRAM" release in --range 13
diff /dev/null out

expect_exit 2 "$PROGRAM" release missing
expect_text err 'no such file or folder'

if [ -w /dev/full ]; then
  expect_exit 3 sh -c '"$PROGRAM" release in > /dev/full'
  expect_text err 'the output is incomplete'

  # No table was printed, so there's none to warn about.
  expect_exit 3 sh -c '"$PROGRAM" release in --keep-row y > /dev/full'
  if grep warning err; then exit 1; fi
fi

expect_exit 0 "$PROGRAM" --help
expect_text out usage
