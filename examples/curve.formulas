# Doubles the point (x : z) on a Montgomery curve, as elliptic curve primality proofs and factoring do.
modulus 2^255 - 19
input x, z
let sum = (x + z)^2
let difference = (x - z)^2
let cross = sum - difference
output x2 = sum * difference
output z2 = cross * (difference + 121666 * cross)
