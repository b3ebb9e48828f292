# One round of the Lucas-Lehmer test. 2^127 - 1 is prime if 125 rounds take s from 4 to 0.
modulus 2^127 - 1
input s
output next = s^2 - 2
