#!/bin/sh
# Runs routines that are over the limit on steps through the built program.
set -e

expect_too_long() {
  printf '%s\n' "$1" > formulas
  shift
  status=0
  "$PROGRAM" formulas --trials 1 "$@" > routine 2> message || status=$?
  echo "$*: exit $status: $(cat message)"
  [ $status -eq 2 ]
  [ ! -s routine ]
  grep -q 'too long.* 5,000,000 steps' message
}

# This one is only just over, so it ends even if nothing stops it.
expect_too_long 'modulus 2^127 - 1 input x output r = x^2^100000' --word 64 --piece 26

# A slip, which would be over 50 million steps.
expect_too_long 'modulus 2^127 - 1 input x output r = x^2^2^20' --word 64 --piece 26

# The same slip doesn't count if no output uses it.
formulas='modulus 2^31 - 1 input x output r = x * 3^(modulus - 2)'
echo "$formulas" | "$PROGRAM" - --word 64 --piece 31 > plain
echo "$formulas let unused = x^2^2^20" | "$PROGRAM" - --word 64 --piece 31 > cluttered
cmp plain cluttered

# Nor does it help to put it in a round.
formulas='modulus 2^127 - 1 input x repeat 2 with s = x { next s = s^2^2^20 } output r = s'
expect_too_long "$formulas" --word 64 --piece 26 --run --set x=3
