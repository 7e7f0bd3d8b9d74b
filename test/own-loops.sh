#!/bin/bash
# Runs the built program, $PROGRAM, on a heart whose own loop stops and starts again and again.
set -eu
. "$(dirname "$0")/timing"
hearts=$(dirname "$0")/../hearts

sed 's/at=100/at=100 every=6000/' "$hearts/own.heart" > repeated.heart
echo 'extra v:10 at=4600 every=6000' >> repeated.heart

short=$(cost strip repeated.heart --seconds 75)
long=$(cost strip repeated.heart --seconds 900)
[ "$(grep -c 'VP  the heart would keep this loop going by itself' out)" = 150 ]
grep -qxF 'Runaway pacing   none' out

# The second run is 12 times as long.
expect_within "$long" 24 "$short"
