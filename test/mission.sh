#!/bin/sh
# Runs the built program on a 64 MB store, through radiation, simulated resets and real kills.
set -eu

seq -f 'sample %.0f: temperature -182.5, dust 17, flux 0.0314' 1 800000 > samples
"$PROGRAM" init probe --pages 65536
"$PROGRAM" append probe < samples

for year in 1 2 3 4 5; do
  # With these seeds, no code word is hit twice in a year.
  "$PROGRAM" irradiate probe --flips 300 --seed "$year"
  code=0
  "$PROGRAM" patrol probe --reset-after "$((year * 23456))" > /dev/null 2>&1 || code=$?
  [ "$code" = 4 ]

  # The kill may come before the patrol has started, or anywhere in it.
  "$PROGRAM" patrol probe --rounds 100000 > /dev/null &
  sleep "0.0$year"
  kill -KILL $!
  wait $! 2> /dev/null || true

  "$PROGRAM" patrol probe > /dev/null
done

# The patrols have left nothing for the read to correct.
"$PROGRAM" read probe > read_back 2> findings
cmp samples read_back
[ ! -s findings ]
"$PROGRAM" status probe > status
grep -qx 'pages beyond repair: 0' status
