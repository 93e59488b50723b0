#!/bin/sh
# Runs the built program, $PROGRAM, on one reel with 200,000 defects and as many stretches. A run
# takes about a second, and would take minutes if each stretch were compared with each defect.
set -eu
ulimit -t 20

for fate in waste one_roll many_rolls; do
  # The defects are logged along the reel, or scattered.
  for step in 1 7919; do
    awk -v fate=$fate -v step=$step 'BEGIN {
      n = 200000
      print "reel R length " n "m width 1m"
      print "defect streak on R along 0m.." n "m across 5mm..6mm"
      for (i = 0; i < n; i++) {
        at = i * step % n
        print "defect D" at " on R along " at "m.." at ".5m across 0mm..1mm"
      }
      if (fate == "waste") for (i = 0; i < n; i++) print "scrap R 1m"
      if (fate == "many_rolls") for (i = 0; i < n; i++) print "cut R 1m into A" i
      if (fate == "one_roll") {
        printf "splice R 1m"
        for (i = 1; i < n; i++) printf " + R 1m"
        print " into A"
      }
    }' | "$PROGRAM" > report
    [ "$(grep -c ' D[0-9]' report)" = 200000 ]
    [ "$(grep -c ' streak ' report)" = 200000 ]
  done
done
