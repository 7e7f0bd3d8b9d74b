#!/bin/sh
# Runs the built program, $PROGRAM, for an hour in which it breaks many loops.
set -eu
hearts=$(dirname "$0")/../hearts

# The early beat comes again and again, and each runaway that it starts is broken.
sed 's/at=4090/at=4090 every=7450/' "$hearts/echo.heart" > repeated.heart
"$PROGRAM" strip repeated.heart --seconds 3600 --set loop-beats=4 > out
[ "$(grep -c ' laps at ' out)" = 81 ]
[ "$(grep -c ' 5 laps at ' out)" = 81 ]
grep -qxF 'Loop breaks      81' out
