#!/bin/sh
# A routine that's cut short must not look like a success.
echo 'modulus 251 input x output r = x * x' | "$PROGRAM" - --word 16 > /dev/full 2> message
[ $? -eq 3 ] && grep -q '^widewords: the output is incomplete' message
