#!/bin/sh
# Tests the output and exit codes of the built program, $PROGRAM. It runs in an empty folder.
set -eu

# Runs the program, and checks its exit code and a part of what it prints.
expect() {
  expected_code=$1
  expected_text=$2
  shift 2
  code=0
  "$PROGRAM" "$@" > out 2>&1 || code=$?
  if [ "$code" != "$expected_code" ] || ! grep -qF -- "$expected_text" out; then
    echo "$*: expected $expected_code and '$expected_text', but got $code: $(cat out)"
    exit 1
  fi
}

echo 'ボルトを２５Ｎ・ｍで締めます。' > 取説.md
echo 'Tighten the bolt to 25 Nm.' > right.md
echo 'Tighten the bolt to 52 Nm.' > wrong.md

expect 0 'no problems found' 取説.md right.md
expect 1 'torque: 25 N·m in Japanese, but 52 N·m in English' 取説.md wrong.md
expect 1 '取説.md:1: ' 取説.md wrong.md
expect 2 'no such file or folder' 取説.md missing.md
expect 0 usage --help

if [ -w /dev/full ]; then
  code=0
  "$PROGRAM" 取説.md right.md > /dev/full 2> out || code=$?
  [ "$code" = 3 ]
fi
