#!/bin/sh
# Runs long routines and very wide numbers through the built program.
set -e

expect_agrees() {
  printf '%s\n' "$1" > formulas
  shift
  "$PROGRAM" formulas --trials 10 "$@" > routine
  tail -n 1 routine | grep -q '^# Agreed with slow arithmetic in 10 trials'
}

# A whole Fermat test, which is over half a million steps.
expect_agrees 'modulus 2^521 - 1 input x output r = x^(modulus - 1)' --word 64 --piece 29
expect_agrees 'modulus 2^4423 - 1 input x, y output r = (x * y + x) * (x - y)' --word 64
expect_agrees 'modulus 2^255 - 19 input x, y output r = x * y' --word 2

long_sum=$(yes 'x +' | head -n 20000)
expect_agrees "modulus 2^255 - 19 input x output r = $long_sum x" --word 32 --piece 26

deepest="$(yes '(' | head -n 1000) x $(yes ')' | head -n 1000)"
expect_agrees "modulus 2^255 - 19 input x output r = $deepest" --word 32

# A divisor as wide as the modulus, a long chain of divisions, and the largest exact quotient.
expect_agrees 'modulus 2^4423 - 1 input x output r = x / 3^modulus / 5^1900' --word 64
expect_agrees "modulus 2^127 - 1 input x output r = x $(seq -f '/ %g' 5000)" --word 64 --piece 26
expect_agrees 'modulus 2^127 - 1 input x output r = x^((2^2^24 - 1) / (2^2^23 - 1) - 2^2^23)' -w 64
