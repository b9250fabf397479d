#!/bin/sh
# Tests the output and exit codes of the built program, $PROGRAM. It runs in an empty folder.
set -eu

# Runs a command, saves what it prints in the files out and err, and checks its exit code.
expect_exit() {
  expected_code=$1
  shift
  code=0
  "$@" > out 2> err || code=$?
  if [ "$code" != "$expected_code" ]; then
    echo "$*: expected exit code $expected_code, but got $code: $(cat err)"
    exit 1
  fi
}

expect_text() {
  grep -qF -- "$2" "$1" || { echo "expected '$2' in $1, but got: $(cat "$1")"; exit 1; }
}

echo '<a xmlns="urn:shop" y="2" x="&#49;"></a>' > a.xml
cat > expected <<'END'
<?xml version="1.0" encoding="UTF-8"?>
<shop:a xmlns:shop="urn:shop" x="1" y="2"/>
END
expect_exit 0 "$PROGRAM" tidy a.xml
diff expected out

expect_exit 2 "$PROGRAM" tidy missing
expect_text err 'no such file or folder'

expect_exit 0 "$PROGRAM" --help
expect_text out usage

echo '<p:a xmlns:p="urn:shop" x="1" y="3"/>' > b.xml
expect_exit 0 "$PROGRAM" diff a.xml expected
expect_exit 1 "$PROGRAM" diff a.xml b.xml
expect_text out '/a: the attribute y differs'

# A script mustn't take a wrong command line for a verdict, or lost output for a success.
expect_exit 2 "$PROGRAM" diff a.xml
if [ -c /dev/full ]; then
  expect_exit 2 sh -c '"$PROGRAM" tidy a.xml > /dev/full'
  expect_text err 'the output is incomplete'
fi
