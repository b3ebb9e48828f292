# A whole Fermat test with a small base. The result is 1 if the modulus is prime.
modulus 2^130 - 5
input base < 2^16
output residue = base^(modulus - 1)
