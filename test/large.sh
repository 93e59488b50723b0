#!/bin/sh
# Runs the built program, $PROGRAM, on large logs. It starts in an empty folder.
set -eu

# 5,000 reels, each with 40 defects and slit in three sets of three rolls. No defect meets a knife.
awk 'BEGIN {
  for (r = 0; r < 5000; r++) {
    print "reel R" r " length 30000m width 6100mm"
    for (d = 0; d < 40; d++)
      print "defect D" d " on R" r " along " d * 700 "m.." d * 700 + 2 "m across " \
        100 + d * 150 "mm.." 130 + d * 150 "mm hole"
    for (s = 0; s < 3; s++)
      print "slit R" r " 10000m into waste 100mm, A" r "." s " 2000mm, B" r "." s " 2000mm, C" r "." s " rest"
  }
}' | "$PROGRAM" > report
[ "$(grep -c '^Roll ' report)" = 45000 ]
[ "$(grep -c ' whole  *hole$' report)" = 200000 ]

# One roll that's spliced 4,000 times, and so turned an even number of times.
awk 'BEGIN {
  print "reel R length 9000m width 1m"
  print "defect D on R along 8999.999999m..9000m across 0mm..1mm"
  print "cut R 1m into S0"
  for (i = 0; i < 4000; i++) print "splice S" i " + R 1m into S" i + 1
}' | "$PROGRAM" > report
grep -q '^Roll S4000: 4001m long' report
grep -q '^  D  *R  *2000m\.\.2000\.000001m ' report

# 200,000 rejected records are all listed, in order, though their reasons are the same.
code=0
awk 'BEGIN { for (i = 0; i < 200000; i++) print "scrap A" }' | "$PROGRAM" > report 2> errors || code=$?
[ "$code" = 1 ]
[ ! -s report ]
awk 'BEGIN {
  for (i = 1; i <= 200000; i++) print "line " i ": unknown reel or roll A"
  print "reeltrace: 200,000 records rejected, so no report was written"
}' | cmp - errors
