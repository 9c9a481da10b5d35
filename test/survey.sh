#!/bin/sh
# Searches a grid of 4 million places. The example fails if a cost differs from its plain search's,
# or if a trip's route differs from the whole map's.
set -e

scratch=$(mktemp -d)
trap 'rm -r "$scratch"' EXIT

stet build examples/survey.stet -o "$scratch/survey"
"$scratch/survey" --runs 1 --starts 3 --trip 3000
"$scratch/survey" --runs 1 --cheapest 0 --dearest 1 --opening 1000000000000000

# A trip of ten streets takes under a tenth of the whole map's time. It's usually under a hundredth.
for workers in 1 4; do
  "$scratch/survey" --runs 3 --workers $workers > "$scratch/times"
  cat "$scratch/times"
  awk '/^On the queue/ { map = $4 } /^A trip/ { trip = $3 } END { exit !(trip != "" && 10 * trip < map) }' \
    "$scratch/times"
done
