#!/bin/sh
# Plans and draws a move of nearly an hour, on the shortest tick, over a thousand obstacles.
set -eu
. "$(dirname "$0")/large_jobs.sh"

run_over_obstacles --cable 6 --pane 0.8x1.5 --to 999.75 --speed 0.28 --tick 1 -o long.svg > plan
grep -q 'The timed move hits nothing' plan
expect_picture long.svg 5000000
