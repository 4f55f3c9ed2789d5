#!/bin/sh
# Tests the output and exit codes of the built program, $PROGRAM. It runs in an empty folder.
set -eu

# Runs a command, saves what it prints in the files out and err, and checks its exit code.
expect_exit() {
  expected_code=$1
  shift
  code=0
  "$@" > out 2> err || code=$?
  if [ "$code" != "$expected_code" ]; then
    echo "$*: expected exit code $expected_code, but got $code: $(cat err)"
    exit 1
  fi
}

expect_text() {
  grep -qF -- "$2" "$1" || { echo "expected '$2' in $1, but got: $(cat "$1")"; exit 1; }
}

# Expects a background file with these contents to be refused with this message. Any further
# arguments are options.
expect_refused() {
  printf "$1" > damaged
  message=$2
  shift 2
  expect_exit 2 "$PROGRAM" "$@" damaged < frames
  expect_text err "$message"
  test ! -s out
}

printf '3x1 3000 3000 1000\r\n' > floor
printf '3x1 3000 1300 1000\n1x3 3000 3000 1000\n' > frames
printf '1 ok 3x1 40\n2 wrong-size 3x1 e0\n' > expected
expect_exit 0 "$PROGRAM" --deadline 1m floor < frames
diff expected out

# Input that can't be read isn't taken for the end of the input.
expect_exit 2 "$PROGRAM" floor < .
test ! -s out

expect_exit 2 "$PROGRAM" missing < frames
expect_text err 'No such file'

expect_refused '' 'the file has no scans'
expect_refused '3000 3000\n' 'line 1: expected a size'
expect_refused '0x1\n' 'line 1: expected a size'
expect_refused '65536x1 1\n' 'line 1: expected a size'
expect_refused '1x1 5\n\n' 'line 2: expected a size'
expect_refused '2x1 5 65536\n' 'line 1: expected a depth'
expect_refused '2x1 5 -5\n' 'line 1: expected a depth'
expect_refused '2x1 5 5mm\n' 'line 1: expected a depth'
expect_refused '2x1 5 5\n2x1 5\n' 'line 2: expected one depth for each cell'
expect_refused '2x1 5 5 5\n' 'line 1: expected one depth for each cell'
expect_refused '65535x65535 5\n' 'line 1: expected one depth for each cell'
expect_refused '2x1 3000 3000\n1x2 3000 3000\n' "line 2: the size isn't the same"

# A bad file is reported before a window that doesn't fit.
expect_refused '2x1 3000 3000\n2x1 3000 30' 'may have been cut off' --window 9x9+0+0

expect_exit 2 "$PROGRAM" --deadline 0s floor < frames
expect_text err deadline
test ! -s out

expect_exit 0 "$PROGRAM" --help
expect_text out usage
