#!/bin/sh
# Tests the output and exit codes of the built program, $PROGRAM. It runs in an empty folder.
set -eu

# Runs a command, saves what it prints in the files out and err, and checks its exit code.
expect_exit() {
  expected_code=$1
  shift
  code=0
  "$@" > out 2> err || code=$?
  if [ "$code" != "$expected_code" ]; then
    echo "$*: expected exit code $expected_code, but got $code: $(cat err)"
    exit 1
  fi
}

expect_text() {
  grep -qF -- "$2" "$1" || { echo "expected '$2' in $1, but got: $(cat "$1")"; exit 1; }
}

cat > scenario <<'END'
stage cut words
stage pack join 2 by :
input ann:tea bo:pie
input ann:jam bo:egg
kill worker 1 at 0
END
expect_exit 0 "$PROGRAM" scenario
expect_text out '"ann:jam+ann:tea"'
expect_text out 'input 1 replayed, as #1 was lost with worker 1'
expect_text out '2 of 2 inputs acknowledged'

echo 'input cy:fig' >> scenario
expect_exit 1 "$PROGRAM" < scenario
expect_text out 'STILL WAITING'

expect_exit 2 "$PROGRAM" missing
expect_text err 'no such file or folder'

expect_exit 3 sh -c '"$PROGRAM" scenario > /dev/full'
expect_text err 'the output is incomplete'

# This prints far more than a pipe holds.
seq 20000 | sed 's/^/input /' | cat scenario - > long
{ "$PROGRAM" long || echo $? > code; } | head -n 1 > out
expect_text code 141

expect_exit 0 "$PROGRAM" --help
expect_text out usage
