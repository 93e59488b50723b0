#!/bin/sh
# Runs the built program, $PROGRAM, on real files and pipes. It starts in an empty folder.
set -eu

# Checks the exit code of a command.
exits_with() {
  expected=$1
  shift
  code=0
  "$@" || code=$?
  [ "$code" = "$expected" ] || { echo "$*: exited with $code, not $expected" >&2; exit 1; }
}

cat > good.log <<'LOG'
reel R length 100m width 2m
defect D on R along 10m..10.001m across 5mm..6mm
rewind R into A
rewind A into B
LOG
exits_with 0 "$PROGRAM" good.log > report
grep -q '^  D  *R  *10m\.\.10\.001m  *89\.999m\.\.90m  *5mm\.\.6mm  *whole$' report

{ cat good.log; echo 'rewind A into C'; } | exits_with 1 "$PROGRAM" > report 2> errors
[ ! -s report ]
grep -qx 'line 5: material used twice: A was used up on line 4' errors

exits_with 2 "$PROGRAM" missing.log 2> errors
if [ -w /dev/full ]; then exits_with 3 "$PROGRAM" good.log > /dev/full 2> errors; fi

exits_with 0 "$PROGRAM" --trace D good.log > trace
grep -q '^  roll B  *R  *10m\.\.10\.001m  *5mm\.\.6mm  *10m\.\.10\.001m  *89\.999m\.\.90m  *5mm\.\.6mm$' trace
if [ -w /dev/full ]; then exits_with 3 "$PROGRAM" --trace D good.log > /dev/full 2> errors; fi
