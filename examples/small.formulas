# One round of the Lucas-Lehmer test for the small candidate 2^13 - 1.
modulus 2^13 - 1
input s
output r = s^2 - 2
