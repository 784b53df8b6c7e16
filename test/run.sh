#!/bin/sh
# Tests the output and exit codes of the built program, $PROGRAM. It runs in an empty folder.
set -eu

# Runs a command, saves what it prints in the files out and err, and checks its exit code.
expect_exit() {
  expected_code=$1
  shift
  code=0
  "$@" > out 2> err || code=$?
  if [ "$code" != "$expected_code" ]; then
    echo "$*: expected exit code $expected_code, but got $code: $(cat err)"
    exit 1
  fi
}

expect_text() {
  grep -qF -- "$2" "$1" || { echo "expected '$2' in $1, but got: $(cat "$1")"; exit 1; }
}

cat > closet.room <<'END'
zone closet start=22C mass=600kJ/K
unit crac zone=closet capacity=20kW
rack a1 zone=closet heat=10kW limit=27C
END
expect_exit 1 "$PROGRAM" closet.room
expect_text out 'Worst case: a1 overheats 5m 00s after crac fails.'

expect_exit 3 "$PROGRAM" - --for 1m < closet.room
expect_text out 'still warming'

expect_exit 2 "$PROGRAM" missing
expect_text err 'no such file or folder'

expect_exit 4 sh -c '"$PROGRAM" closet.room > /dev/full'
expect_text err 'the report is incomplete'

expect_exit 0 "$PROGRAM" --help
expect_text out usage
