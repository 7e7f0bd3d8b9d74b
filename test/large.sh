#!/bin/sh
# Runs the built program, $PROGRAM, for a long time, on a large heart, and over a wide sweep.
set -eu
hearts=$(dirname "$0")/../hearts

"$PROGRAM" strip "$hearts/echo.heart" --seconds 3600 > out
grep -qF 'Runaway pacing   7176 laps at 120/min, from 4.656 s to 3599.831 s' out

# The early beat comes again and again, and each runaway that it starts is broken.
sed 's/at=4090/at=4090 every=7450/' "$hearts/echo.heart" > repeated.heart
"$PROGRAM" strip repeated.heart --seconds 3600 --set loop-beats=4 > out
[ "$(grep -c ' laps at ' out)" = 81 ]
[ "$(grep -c ' 5 laps at ' out)" = 81 ]
grep -qxF 'Loop breaks      81' out

sed 's/cells=20/cells=2000/' "$hearts/healthy.heart" > large.heart
"$PROGRAM" strip large.heart > out
grep -qF 'Missed captures  0 of ' out

"$PROGRAM" sweep "$hearts/echo.heart" --vary upper-rate=100..150:10 --vary av-delay=120..240:20 \
  --vary pvarp=400..450:10 > out
grep -qF 'Clean runs  252 of 252' out
