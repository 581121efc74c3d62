#!/bin/sh
# Runs the built program, $PROGRAM, in an empty folder.
set -eu

"$PROGRAM" --stars 100 --snapshots 2 --out run > progress
[ "$(wc -l < run/snapshot-00002.csv)" -eq 101 ]
[ "$(wc -l < run/history.csv)" -eq 4 ]
