#!/bin/sh
# Asks for a lift of nearly 1000 m, in a move of nearly an hour over a thousand obstacles.
set -eu

for place in $(seq 1 1000); do
  set -- "$@" --obstacle "$((place - 1)).5,$place,2"
done

"$PROGRAM" --cable 1000 --lift 999.5 --hoist-speed 10 --pane 0.8x1.5 --to 999.75 --speed 0.32 \
  --clearance 1 "$@" -o high.svg > plan
grep -q 'with the pane 999.5 m above the floor' plan
test "$(tail -n 1 high.svg)" = '</svg>'
test "$(wc -c < high.svg)" -lt 8000000
