#!/bin/sh
# Runs the built demo on real threads. It exits with 1 if its efforts differ from the exact
# search's, or if the queue's counts don't balance.
set -e

scratch=$(mktemp -d)
trap 'rm -r "$scratch"' EXIT
cd "$scratch"

# Seven million streets.
"$PROGRAM" --size 2000 --workers 4 --out map.bmp > report.txt
grep -q '^City  *4,000,000 junctions' report.txt
grep -q '^Reachable  *3,[0-9]*,[0-9]* junctions' report.txt
grep -q 'on 4 threads, with the same efforts' report.txt
test "$(wc -c < map.bmp)" -eq 12000054

# This checksum, and the answers below, are those of the plain version that the demo was tuned from.
test "$(cksum < map.bmp)" = "3793468143 12000054"

"$PROGRAM" --size 6000 > report.txt
grep -q '^City  *36,000,000 junctions, 64,990,638 streets' report.txt
grep -q '^Reachable  *31,697,375 junctions' report.txt
grep -q '^Hardest  *3,717,832 J, by 7,669 streets' report.txt

# Buffers that are far too large for the city cause redone work, and so have to shrink.
"$PROGRAM" --size 300 --workers 4 --heaps 64 --buffer 4096 --redo 1 > report.txt
grep -q 'buffers shrank [1-9]' report.txt

# With any share of redone work tolerated, they never do.
"$PROGRAM" --size 300 --workers 4 --heaps 64 --buffer 4096 --redo 100 > report.txt
grep -q 'buffers shrank 0 times' report.txt

for seed in 1 2 3 4 5; do
  for workers in 1 2 3 8 256; do
    for size in 1 2 30 150; do
      "$PROGRAM" --size $size --seed $seed --workers $workers --uphill $((2 * seed)) > report.txt
    done
  done
done
