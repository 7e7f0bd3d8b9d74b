#!/bin/sh
# Runs the built program, $PROGRAM, for an hour in which ncap puts off many pulses.
set -eu
hearts=$(dirname "$0")/../hearts

# The early beat comes 1072 times, at the same point in the cycle, and never starts a runaway.
sed 's/at=4090/at=4090 every=3355/' "$hearts/echo.heart" > repeated.heart
"$PROGRAM" strip repeated.heart --seconds 3600 \
  --set lower-rate=80 --set av-delay=220 --set pvc-pvarp=400 --set ncap=300 > out
[ "$(grep -c ' AP  ncap: put off by ' out)" = 1072 ]
grep -qF 'Missed captures  0 of ' out
grep -qxF 'Echoes followed  0 of 1072' out
grep -qxF 'Runaway pacing   none' out
