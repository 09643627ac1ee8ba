#!/bin/sh
# Tests the output and exit codes of the built program, $PROGRAM. It runs in an empty folder.
set -eu
examples=$(dirname "$0")/../examples

# Runs a command, saves what it prints in the files out and err, and checks its exit code.
expect_exit() {
  expected_code=$1
  shift
  code=0
  "$@" > out 2> err || code=$?
  if [ "$code" != "$expected_code" ]; then
    echo "$*: expected exit code $expected_code, but got $code: $(cat err)"
    exit 1
  fi
}

expect_text() {
  grep -qF -- "$2" "$1" || { echo "expected '$2' in $1, but got: $(cat "$1")"; exit 1; }
}

echo hello > notes
expect_exit 1 "$PROGRAM" show notes
expect_text err "isn't a channel list"

expect_exit 2 "$PROGRAM" show missing
expect_text err 'no such file or folder'

# A link doesn't get around the refusal to overwrite an input.
ln -s notes symbolic
ln notes hard
for link in symbolic hard; do
  expect_exit 2 "$PROGRAM" move --old notes --scan notes --out "$link"
  expect_text err 'would overwrite'
  expect_exit 2 "$PROGRAM" move --old x --scan x --choices notes --out "$link"
  expect_text err 'would overwrite "notes"'
done

# Whatever is wrong with a path, the exit code says whether it was an input or --out.
cp "$examples/old.chl" list
ln -s loop loop
mkdir folder
for bad in loop loop/x folder missing/x notes/x "$(printf '%0300d' 0)"; do
  expect_exit 2 "$PROGRAM" move --old "$bad" --scan list --out new
  expect_exit 2 "$PROGRAM" move --old list --scan "$bad" --out new
  expect_exit 2 "$PROGRAM" move --old list --scan list --choices "$bad" --out new
  expect_exit 3 "$PROGRAM" move --old list --scan list --out "$bad"
done

expect_exit 0 "$PROGRAM" --help
expect_text out usage
