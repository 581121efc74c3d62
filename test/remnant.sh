#!/bin/sh
# Has the built program, $PROGRAM, save remnants on a real disk, under its real limits.
set -eu

run() { "$PROGRAM" --stars 64 --escape-radius 1 --tidal-radius 1.5 --snapshots 3 "$@"; }

run --out plain > printed
grep -q ',1$' plain/snapshot-00003.csv
grep -v ',1$' plain/snapshot-00003.csv > expected

mkdir elsewhere
ln -s elsewhere linked
for file in left.csv run/left.csv run/a/b/left.csv c/d/left.csv run/../e/left.csv \
  "$PWD/f/g/left.csv" linked/h/left.csv; do
  run --out run --remnant "$file" > progress
  cmp progress printed
  cmp "$file" expected
  diff -r --exclude left.csv --exclude a plain run
  rm -r run
done

# A link takes a name, even if it leads nowhere.
ln -s nowhere dangling
for file in left.csv elsewhere linked dangling /dev/null; do
  code=0
  run --out run --remnant "$file" > progress 2> complaint || code=$?
  [ $code -eq 3 ]
  grep -q "$file.*already exists" complaint
  [ ! -s progress ]
  [ ! -e run ]
done
