#!/bin/sh
# Tests the output and exit codes of the built program, $PROGRAM. It runs in an empty folder.
set -eu

# Runs a command, saves what it prints in the files out and err, and checks its exit code.
expect_exit() {
  expected_code=$1
  shift
  code=0
  "$@" > out 2> err || code=$?
  if [ "$code" != "$expected_code" ]; then
    echo "$*: expected exit code $expected_code, but got $code: $(cat err)"
    exit 1
  fi
}

expect_text() {
  grep -qF -- "$2" "$1" || { echo "expected '$2' in $1, but got: $(cat "$1")"; exit 1; }
}

cat > hut.plan <<'END'
floor Ground
wall 0 0 4000 0 200
wall 4000 0 4000 3000 200
wall 4000 3000 0 3000 200
wall 0 3000 0 0 200
room 500 500 Hut
END
expect_exit 0 "$PROGRAM" hut.plan
expect_text out 'Hut    (500, 500)   10.64     13.44      0.00'

grep -v '^wall 0 0' hut.plan > open.plan
expect_exit 1 "$PROGRAM" open.plan
expect_text out 'NOT ENCLOSED'

expect_exit 3 sh -c '"$PROGRAM" hut.plan > /dev/full'
expect_text err 'the output is incomplete'

printf 'floor \377\n' > binary.plan
expect_exit 2 "$PROGRAM" binary.plan
expect_text err "isn't UTF-8"

expect_exit 2 "$PROGRAM" missing
expect_text err 'no such file or folder'

expect_exit 0 "$PROGRAM" --help
expect_text out usage
expect_text out 'opening X1 Y1 X2 Y2 [THICKNESS]'
expect_text out 'divider X1 Y1 X2 Y2'
expect_text out 'outside X Y'
expect_text out --loose-ends
