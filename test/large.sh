#!/bin/sh
# Runs the built program, $PROGRAM, for a long time, on a large heart, and over a wide sweep.
set -eu
hearts=$(dirname "$0")/../hearts

"$PROGRAM" strip "$hearts/echo.heart" --seconds 3600 > out
grep -qF 'Runaway pacing   7176 laps at 120/min, from 4.656 s to 3599.831 s' out

sed 's/cells=20/cells=2000/' "$hearts/healthy.heart" > large.heart
"$PROGRAM" strip large.heart > out
grep -qF 'Missed captures  0 of ' out

"$PROGRAM" sweep "$hearts/echo.heart" --vary upper-rate=100..150:10 --vary av-delay=120..240:20 \
  --vary pvarp=400..450:10 > out
grep -qF 'Clean runs  252 of 252' out
