#!/bin/bash
# Runs the built program, $PROGRAM, on strands that fire and then stay quiet. That should take about
# as long as when they're kept busy. The checksums are of strips whose voltages were never cut off.
set -eu
. "$(dirname "$0")/timing"
hearts=$(dirname "$0")/../hearts

busy=$(cost strip "$hearts/echo.heart" --seconds 600 --set ventricular-output=1)
quiet=$(cost strip "$hearts/echo.heart" --seconds 600 --set ventricular-output=0)
[ "$(cksum < out)" = '1157107518 307743' ]
expect_within "$quiet" 3 "$busy"

cat > quiet.heart <<'END'
atrium a cells=200 delay=4 recovery=220
ventricle v cells=20 delay=3 recovery=280
extra a:first at=100
lead a:6
lead v:16
END
busy=$(cost strip quiet.heart --seconds 200)
quiet=$(cost strip quiet.heart --seconds 200 --set atrial-output=0)
[ "$(cksum < out)" = '1820627521 82532' ]
expect_within "$quiet" 3 "$busy"

"$PROGRAM" sweep quiet.heart --seconds 150 --vary atrial-output=0 > out
grep -qxF M149 out
