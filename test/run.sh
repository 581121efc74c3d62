#!/bin/sh
# Runs the built program, $PROGRAM, in an empty folder.
set -eu

printf 'mass,x,y,z,vx,vy,vz\n1,0,0,0,0,0,0\n' > in.csv
[ "$("$PROGRAM" -i in.csv)" = "1 star" ]
