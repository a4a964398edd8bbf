#!/bin/sh
# Tests the output and exit codes of the built program, $PROGRAM. It runs in an empty folder.
set -eu

# Runs a command, saves what it prints in the files out and err, and checks its exit code.
expect_exit() {
  expected_code=$1
  shift
  code=0
  "$@" > out 2> err || code=$?
  if [ "$code" != "$expected_code" ]; then
    echo "$*: expected exit code $expected_code, but got $code: $(cat err)"
    exit 1
  fi
}

expect_text() {
  grep -qF -- "$2" "$1" || { echo "expected '$2' in $1, but got: $(cat "$1")"; exit 1; }
}

cat > table <<END
particle pi0 0.135
particle gamma 0
particle light 0.1
decay pi0 1 gamma gamma
decay light 1 pi0 gamma
END

expect_exit 0 "$PROGRAM" table pi0 -n 100 -p 1,2,3 --seed 5
expect_text out '└─ gamma  m=0'
mv out first
expect_exit 0 "$PROGRAM" table pi0 -n 100 -p 1,2,3 --seed 5
cmp first out

# /dev/full acts as a full disk, so the summary is lost.
expect_exit 3 sh -c '"$PROGRAM" table pi0 2> /dev/full'

expect_exit 1 "$PROGRAM" table light
expect_text err 'no decay channel remains for light'

expect_exit 2 "$PROGRAM" missing pi0
expect_text err 'no such file or folder'

expect_exit 0 "$PROGRAM" --help
expect_text out usage
