#!/bin/sh
# Takes the folder away from a run of the built program, $PROGRAM, on a real disk, which reuses a
# removed file's identity.
set -eu

for swap in 'rm -r o' 'mv o moved' 'rm o/*' 'mkdir next; ln -sfn next o'; do
  rm -rf o moved first next alone progress
  case $swap in *ln*) mkdir first; ln -s first o ;; esac
  "$PROGRAM" --stars 200 --interval 20 --snapshots 5 --out o > progress 2> complaint &
  until [ -f progress ] && [ "$(wc -l < progress)" -ge 2 ]; do kill -0 $!; sleep 0.01; done

  kill -STOP $!
  eval "$swap"
  "$PROGRAM" --stars 100 --snapshots 0 --out o > second || :
  kill -CONT $!
  code=0
  wait $! || code=$?

  "$PROGRAM" --stars 100 --snapshots 0 --out alone > second
  diff -rq o/ alone
  [ $code -eq 3 ]
  grep -q "can't write the results" complaint
done
