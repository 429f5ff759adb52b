#!/bin/sh
# Tests the output and exit codes of the built program, $PROGRAM. It runs in an empty folder.
set -eu

# Runs a command, saves what it prints in the files out and err, and checks its exit code.
expect_exit() {
  expected_code=$1
  shift
  code=0
  "$@" > out 2> err || code=$?
  if [ "$code" != "$expected_code" ]; then
    echo "$*: expected exit code $expected_code, but got $code: $(cat err)"
    exit 1
  fi
}

expect_text() {
  grep -qF -- "$2" "$1" || { echo "expected '$2' in $1, but got: $(cat "$1")"; exit 1; }
}

expect_exit 0 "$PROGRAM" -o a.svg --cable 6 --pane 2x1.5 --to 10 --obstacle 3,6,2.5,van --obstacle 11.6,12,7,wall
expect_text out 'The ordinary move hits the wall'

expect_exit 1 "$PROGRAM" -o a.svg --cable 6 --pane 2x1.5 --to 10 --obstacle 4,5,9,tower
expect_text err 'clearing the tower'

expect_exit 0 "$PROGRAM" --help
expect_text out usage
expect_text out '--lift METERS'
expect_text out 'a share of the cable during the traverse'

# No link leads the picture onto the attempt's file.
printf 'push 100%% at 0 for 1\nbrake 100%% at 1 for 1\n' > mine.txt
cp mine.txt copy.txt
mkdir folder
ln mine.txt hard.txt
ln -s mine.txt soft.txt
ln -s .. folder/up
set -- "$PROGRAM" --cable 2 --pane 1x1 --to 1
for other in hard.txt soft.txt folder/../mine.txt folder/up/soft.txt; do
  expect_exit 2 "$@" --attempt mine.txt -o "$other"
  expect_text err --attempt
  expect_exit 2 "$@" --attempt "$other" -o mine.txt
  expect_text err --attempt
  cmp "$other" copy.txt
done

# A place that can't be saved to isn't that file, and nor is a copy.
expect_exit 3 "$@" --attempt mine.txt -o mine.txt/a.svg
expect_exit 0 "$@" --attempt mine.txt -o copy.txt
