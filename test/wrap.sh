#!/bin/sh
# Runs the built program on a 200 MB log that wraps, and then loses both copies of its state.
set -eu

samples() { seq -f 'sample %08.0f: temperature -182.5, dust 17, flux 0.0314' "$1" "$2"; }

"$PROGRAM" init probe --pages 220000
samples 1 3500000 | "$PROGRAM" append probe

# This page is far from any that a bisection for these samples reads, so its flip goes unreported.
"$PROGRAM" flip probe 200000 300
"$PROGRAM" read probe --from 1000000 --to 1000002 > out 2> findings
samples 1000000 1000002 | cmp - out
[ "$("$PROGRAM" release probe 1000002 2>> findings)" = 'released 1,000,002 samples, 2,499,998 kept' ]
[ ! -s findings ]

[ "$(samples 3500001 4500000 | "$PROGRAM" append probe)" = 'stored 1,000,000 samples, 4,500,000 in all' ]
samples 1000003 4500000 > kept
"$PROGRAM" read probe | cmp - kept

# Taking a few samples doesn't find that page's flip either.
"$PROGRAM" flip probe 200000 300
"$PROGRAM" read probe --from 1000003 --to 1000005 --release > out 2> findings
samples 1000003 1000005 | cmp - out
[ "$(cat findings)" = 'released 3 samples, 3,499,995 kept' ]

"$PROGRAM" flip probe 0 300 364
"$PROGRAM" flip probe 63 300 364
"$PROGRAM" read probe --from 1000003 > out
cmp kept out

# One command takes the whole log, with any released samples that the salvage counts as kept again.
released=$("$PROGRAM" status probe | sed -n 's/^released: //p')
"$PROGRAM" read probe --release > out 2> findings
samples "$((released + 1))" 4500000 | cmp - out
"$PROGRAM" status probe > status
grep -q '^bytes used: 0 ' status
