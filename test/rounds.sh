#!/bin/sh
# Runs whole prime tests, and the largest count, through the built program.
set -e

cut_short='# Agreed with slow arithmetic in 200 trials, with repeats cut short after 20 rounds.'
example="$(dirname "$0")/../examples/lucas-lehmer-whole.formulas"
"$PROGRAM" "$example" --word 64 > routine
grep -qx 'repeat 2201 {' routine
[ "$(tail -n 1 routine)" = "$cut_short" ]
[ "$("$PROGRAM" "$example" --word 64 --run --set seed=4)" = 'residue = 0' ]

# The trials would take days if they ran every round.
echo 'modulus 2^127 - 1 input x repeat 10^9 with s = x { next s = s^2 - 2 } output r = s' > formulas
"$PROGRAM" formulas --word 64 > routine
grep -qx 'repeat 1000000000 {' routine
[ "$(tail -n 1 routine)" = "$cut_short" ]

echo 'modulus 2^127 - 1 repeat 10^6 with n = 0, s = 0 { next n = n + 1 next s = s + n^2 }
output r = s' > formulas
[ "$("$PROGRAM" formulas --word 64 --run)" = 'r = 333332833333500000' ]
