#!/bin/sh
# Searches a grid of 4 million places. The example fails if a cost differs from its plain search's.
set -e

scratch=$(mktemp -d)
trap 'rm -r "$scratch"' EXIT

stet build examples/survey.stet -o "$scratch/survey"
"$scratch/survey" --runs 1 --starts 3
"$scratch/survey" --runs 1 --cheapest 0 --dearest 1 --opening 1000000000000000
