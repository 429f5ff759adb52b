#!/bin/sh
# Plans and draws a move of nearly an hour, on the shortest tick, over a thousand obstacles.
set -eu

for place in $(seq 1 1000); do
  set -- "$@" --obstacle "$((place - 1)).5,$place,2"
done

"$PROGRAM" --cable 6 --pane 0.8x1.5 --to 999.75 --speed 0.28 --tick 1 "$@" -o long.svg > plan
grep -q 'The timed move hits nothing' plan
test "$(tail -n 1 long.svg)" = '</svg>'
test "$(wc -c < long.svg)" -lt 5000000
