#!/bin/sh
# Asks for a lift of nearly 1000 m, in a move of nearly an hour over a thousand obstacles.
set -eu
. "$(dirname "$0")/large_jobs.sh"

run_over_obstacles --cable 1000 --lift 999.5 --hoist-speed 10 --pane 0.8x1.5 --to 999.75 \
  --speed 0.32 --clearance 1 -o high.svg > plan
grep -q 'with the pane 999.5 m above the floor' plan
expect_picture high.svg 8000000
