#!/bin/sh
# Tests the output and exit codes of the built program, $PROGRAM. It runs in an empty folder.
set -eu

# Runs a command, saves what it prints in the files out and err, and checks its exit code.
expect_exit() {
  expected_code=$1
  shift
  code=0
  "$@" > out 2> err || code=$?
  if [ "$code" != "$expected_code" ]; then
    echo "$*: expected exit code $expected_code, but got $code: $(cat err)"
    exit 1
  fi
}

expect_text() {
  grep -qF -- "$2" "$1" || { echo "expected '$2' in $1, but got: $(cat "$1")"; exit 1; }
}

printf '[foods]\nトマト\n[seasonings]\n塩\n[actions]\ntop: ふる\n' > words
printf '材料\nトマト 1個\n★塩 少々\n作り方\nトマトに★をふる\n' > good
expect_exit 0 "$PROGRAM" -d words good
diff /dev/null out

printf '材料\nトマト 1個\n★塩 少々\n作り方\nトマトに☆をふる\n' > bad
expect_exit 1 "$PROGRAM" -d words < bad
expect_text out '-:3:2: problem: 塩 is never added'
expect_text out '-:5:5: problem: no ingredient is marked ☆'

expect_exit 2 "$PROGRAM" -d words missing
expect_text err 'no such file or folder'

expect_exit 0 "$PROGRAM" --help
expect_text out usage
