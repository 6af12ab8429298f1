#!/bin/sh
# Tests the built program, $PROGRAM, on real files. It runs in an empty folder.
set -eu

# Runs a command, saves what it prints in the files out and err, and checks its exit code.
expect_exit() {
  expected_code=$1
  shift
  code=0
  "$@" > out 2> err || code=$?
  if [ "$code" != "$expected_code" ]; then
    echo "$*: expected exit code $expected_code, but got $code: $(cat err)"
    exit 1
  fi
}

echo '<style>p { color: gold }</style><p>Rings</p>' > in
echo '<p style="color: gold">Rings</p>' > expected
cp in original

expect_exit 0 "$PROGRAM" in
diff expected out
expect_exit 0 "$PROGRAM" -o saved < in
diff expected saved
expect_exit 2 "$PROGRAM" missing

# The original is safe under another name too.
ln -s in link
expect_exit 2 "$PROGRAM" in -o link
expect_exit 2 "$PROGRAM" -o in < in
diff original in
