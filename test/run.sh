#!/bin/sh
# Tests the output and exit codes of the built program, $PROGRAM. It runs in an empty folder.
set -eu

# Runs a command, saves what it prints in the files out and err, and checks its exit code.
expect_exit() {
  expected_code=$1
  shift
  code=0
  "$@" > out 2> err || code=$?
  if [ "$code" != "$expected_code" ]; then
    echo "$*: expected exit code $expected_code, but got $code: $(cat err)"
    exit 1
  fi
}

expect_text() {
  grep -qF -- "$2" "$1" || { echo "expected '$2' in $1, but got: $(cat "$1")"; exit 1; }
}

echo '<tt><body begin="1s"><p end="2s">to<span end="3s">night</span></p></body></tt>' > in.ttml
expect_exit 0 "$PROGRAM" words in.ttml -o words.tsv
expect_text words.tsv "$(printf '1.000\t3.000\t-\tlead\tcut\ttonight')"

expect_exit 2 "$PROGRAM" words missing
expect_text err 'no such file or folder'

# No command overwrites its input, however the two are named. Any other file can be replaced.
cp in.ttml same.ttml
ln -s same.ttml soft
ln same.ttml hard
for command in check words sheet ttml; do
  for input in same.ttml soft hard /dev/stdin -; do
    for output in same.ttml ./same.ttml soft hard; do
      expect_exit 2 "$PROGRAM" $command $input -o $output < same.ttml
      expect_text err 'would overwrite the input'
      cmp same.ttml in.ttml
    done
  done
done
expect_exit 0 "$PROGRAM" words - -o words.tsv < same.ttml
cat same.ttml | "$PROGRAM" words - -o words.tsv
expect_text words.tsv tonight

# An export whose list of losses can't be written hasn't succeeded.
with_full_stderr() { "$@" 2> /dev/full; }
if [ -c /dev/full ]; then
  expect_exit 3 with_full_stderr "$PROGRAM" sheet in.ttml
  expect_exit 3 with_full_stderr "$PROGRAM" ttml in.ttml
  echo '<tt/>' | expect_exit 0 with_full_stderr "$PROGRAM" sheet -
fi

expect_exit 0 "$PROGRAM" --help
expect_text out usage
