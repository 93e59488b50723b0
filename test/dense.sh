#!/bin/sh
# Runs the built program, $PROGRAM, on one reel with 200,000 defects and as many stretches. A run
# takes about a second, and would take minutes if each stretch were compared with each defect.
set -eu
ulimit -t 20

awk 'BEGIN {
  n = 200000
  print "reel R length " n "m width 1m"
  for (i = 0; i < n; i++) print "defect D" i " on R along " i "m.." i ".5m across 0mm..1mm"
  for (i = 0; i < n; i++) print "cut R 1m into A" i
}' | "$PROGRAM" > report
[ "$(grep -c ' D[0-9]' report)" = 200000 ]
