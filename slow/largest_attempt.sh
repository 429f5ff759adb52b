#!/bin/sh
# Adds twelve overlapping pulses, over nearly an hour and 1000 m, to the job of test/largest.sh.
# It takes over a minute, so run it by hand in an empty folder, with $PROGRAM set to the built tool.
set -eu
. "$(dirname "$0")/../test/large_jobs.sh"

for index in 0 1 2 3 4 5; do
  echo "push 1$index% at 0.${index}01 for 1.001"
  echo "brake 1$index% at 3565.${index}01 for 3600"
done > mine.txt

run_over_obstacles --cable 6 --pane 0.8x1.5 --to 999.75 --speed 0.28 --tick 1 \
  --attempt mine.txt -o long.svg > plan
grep -q '^The attempt stops' plan
expect_picture long.svg 8000000
