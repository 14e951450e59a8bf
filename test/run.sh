#!/bin/sh
# Tests the output and exit codes of the built program, $PROGRAM. It runs in an empty folder.
set -eu

# Runs a command, saves what it prints in the files out and err, and checks its exit code.
expect_exit() {
  expected_code=$1
  shift
  code=0
  "$@" > out 2> err || code=$?
  if [ "$code" != "$expected_code" ]; then
    echo "$*: expected exit code $expected_code, but got $code: $(cat err)"
    exit 1
  fi
}

expect_text() {
  grep -qF -- "$2" "$1" || { echo "expected '$2' in $1, but got: $(cat "$1")"; exit 1; }
}

echo '<tt><body begin="1s"><p end="2s">to<span end="3s">night</span></p></body></tt>' > in.ttml
expect_exit 0 "$PROGRAM" words in.ttml -o words.tsv
expect_text words.tsv "$(printf '1.000\t3.000\t-\tlead\tcut\ttonight')"

expect_exit 2 "$PROGRAM" words missing
expect_text err 'no such file or folder'

cp in.ttml same.ttml
expect_exit 2 "$PROGRAM" sheet - -o same.ttml < same.ttml
expect_text err 'would overwrite the input'

expect_exit 0 "$PROGRAM" --help
expect_text out usage
