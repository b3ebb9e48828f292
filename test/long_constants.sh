#!/bin/sh
# A round takes no longer for a long constant than for its remainder. Each of these takes a second or
# two at most, and would take minutes if the constant were reduced again in every round.
set -e

promptly() {
  printf 'modulus %s input x %s\n' "$1" "$2" > formulas
  shift 2
  timeout 30 "$PROGRAM" formulas --word 64 "$@"
}

expect_run() { [ "$(promptly "$1" "$2" --run --set x=3)" = "$3" ]; }

round='with s = x { next s = s^2 + c } output r = s'
expect_run '2^127 - 1' "let c = 3^1000000 repeat 10^6 $round" \
  'r = 157986165776538465166059814684399072071'
expect_run '2^127 - 1' "let c = 3^1000000 repeat 300000 $round" \
  'r = 51939138419103631455607033971906265809'
expect_run '2^23 - 15' "let c = 3^((modulus - 1) / 2) repeat 10^5 $round" 'r = 2677137'

# One constant is negative and is written in the round, and the other is an exponent too.
expect_run '2^127 - 1' 'let e = 2^200 + 5 repeat 30000 with s = x { next s = e * s^2 + (-3)^9999999 }
output r = s output power = x^e' 'r = 23031669983817664496825222696819806810
power = 39462458920629004250742442730524564695'

# The same goes for the trials.
promptly '2^127 - 1' "let c = 3^1000000 repeat 20 $round" --trials 20000 > long
remainder=76680424781939633926089563193284323913
promptly '2^127 - 1' "let c = $remainder repeat 20 $round" --trials 20000 > short
cmp long short
