#!/bin/sh
# Tries every piece size on routines near the limit on steps. It takes a few minutes and 2 GB, so
# the gate doesn't run it. Run it in an empty folder, with the built program's path in PROGRAM.
set -e

# No size is left for this one.
status=0
echo 'modulus 2^127 - 1 input x output r = x^2^2^20' > formulas
"$PROGRAM" formulas --word 64 > routine 2> message || status=$?
[ $status -eq 2 ]
[ ! -s routine ]
grep -q 'too long.* 5,000,000 steps' message

# Several sizes are too long for this one, and are passed over.
echo 'modulus 2^607 - 1 input x output r = x^(modulus - 1)' > formulas
"$PROGRAM" formulas --word 32 > routine
tail -n 1 routine | grep -q '^# Agreed with slow arithmetic in 200 trials'
[ "$(grep -c '^_' routine)" -eq 4183327 ]
