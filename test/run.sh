#!/bin/sh
# Runs the built program, $PROGRAM, on a large cluster, and on one core and all of them.
set -eu

"$PROGRAM" --stars 4095 --interval 0.0625 --snapshots 1 --out large > progress
[ "$(wc -l < large/snapshot-00001.csv)" -eq 4096 ]
awk -F, 'NR == 1 { for (i = 1; i <= NF; i++) if ($i == "energy_error") column = i }
  NR == 3 { is_small = ($column * $column < 1e-12) }
  END { exit !is_small }' large/history.csv

"$PROGRAM" --stars 300 --tidal-radius 4 --snapshots 2 --out all > progress
first_cpu=$(taskset -cp $$ | sed 's/.*: //; s/[-,].*//')
taskset -c "$first_cpu" "$PROGRAM" --stars 300 --tidal-radius 4 --snapshots 2 --out one > progress
diff -r all one
