#!/bin/sh
# Tests the output and exit codes of the built program, $PROGRAM. It runs in an empty folder.
set -eu

# Runs a command, saves what it prints in the files out and err, and checks its exit code.
expect_exit() {
  expected_code=$1
  shift
  code=0
  "$@" > out 2> err || code=$?
  if [ "$code" != "$expected_code" ]; then
    echo "$*: expected exit code $expected_code, but got $code: $(cat err)"
    exit 1
  fi
}

expect_text() {
  grep -qF -- "$2" "$1" || { echo "expected '$2' in $1, but got: $(cat "$1")"; exit 1; }
}

echo '<robot name="cut short">' > broken.urdf
expect_exit 2 "$PROGRAM" broken.urdf
expect_text out 'broken.urdf:1: error: <robot> is never closed'

echo '<robot><link name="base"/></robot>' > sound.urdf
expect_exit 0 "$PROGRAM" sound.urdf
expect_text out 'no faults found'

printf '<robot>\n<link name="base"/>\n<link name="arm"/>\n</robot>\n' > loose.urdf
expect_exit 1 "$PROGRAM" - < loose.urdf
expect_text out "-:3: error: 'arm' has no parent"

expect_exit 2 "$PROGRAM" missing
expect_text err 'no such file or folder'

expect_exit 0 "$PROGRAM" --help
expect_text out usage
