#!/bin/sh
# Runs the built program, $PROGRAM, on large logs of found defects. A run takes about a second, and
# would take far longer if a roll were searched from its core for each defect.
set -eu
ulimit -t 20

# One roll has 200,000 stretches, a defect on each, and a streak that crosses every splice.
awk 'BEGIN {
  n = 200000
  print "reel R length " n "m width 1m"
  printf "splice R 1m"
  for (i = 1; i < n; i++) printf " + R 1m"
  print " into A"
  print "found streak on A from core 0m.." n "m across 5mm..6mm"
  for (i = 0; i < n; i++) print "found F" i " on A from outer end " i "m.." i ".5m across reel"
  print "rewind A into B"
}' > spliced.log
"$PROGRAM" spliced.log > report
[ "$(grep -c '^  F\([0-9]*\)  *R  *\1m\.\.\1\.5m .* whole$' report)" = 200000 ]
[ "$(grep -c '^  streak .* part$' report)" = 200000 ]
"$PROGRAM" --trace streak spliced.log > trace
[ "$(grep -c '^  roll B ' trace)" = 200000 ]

# No part of the streak is over 1m, but it's measured whole, and as a speck it's counted once.
"$PROGRAM" --min-size 200000m spliced.log > report
[ "$(grep -c '^  streak .* part$' report)" = 200000 ]
[ "$(grep -c '^  F' report)" = 0 ]
[ "$(tail -n 1 report)" = '  200000 specks under 200000000mm not listed' ]
"$PROGRAM" --min-size 200001m spliced.log > report
[ "$(tail -n 1 report)" = '  200001 specks under 200001000mm not listed' ]

# 50,000 reels each have a defect of the same name, which is on two rolls and in the waste.
awk 'BEGIN {
  for (r = 0; r < 50000; r++) {
    print "reel R" r " length 100m width 1m"
    print "slit R" r " into waste 100mm, A" r " 400mm, B" r " rest"
    print "found F on A" r " from core 1m..2m across reel"
  }
}' | "$PROGRAM" --trace F > trace
[ "$(grep -c '^Defect F on A' trace)" = 50000 ]
[ "$(grep -c ' 98m\.\.99m  *[0-9]*mm\.\.[0-9]*mm' trace)" = 150000 ]
