# A whole Lucas-Lehmer test. 2^2203 - 1 is prime if the residue is 0 when the seed is 4.
let exponent = 2203
modulus 2^exponent - 1
input seed
repeat exponent - 2 with s = seed {
  let square = s^2
  next s = square - 2
}
output residue = s
