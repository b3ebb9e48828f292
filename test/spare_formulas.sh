#!/bin/sh
# A formula that no output uses takes no time. Each of these files takes a second or two, and would
# take many minutes if its spare formula were worked out.
set -e

listing_with() {
  printf 'modulus 2^11213 - 1 input x %s output r = x^2 - 2\n' "$1" > formulas
  timeout 30 "$PROGRAM" formulas --word 64 --piece 27
}

listing_with '' > plain
for spare in \
  'let fermat = x^(modulus^20 - 1)' \
  'repeat 5 with s = x^(modulus^20 - 1) { next s = s^2 }' \
  'repeat 0 with s = x { next s = s^(modulus^20 - 1) }' \
  'let constant = 3^2^2^24' \
  'let half = (x + 3^2^2^24) / 2'
do
  echo "$spare"
  listing_with "$spare" > cluttered
  cmp plain cluttered
done
