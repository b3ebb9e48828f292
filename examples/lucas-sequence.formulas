# Steps along the Fibonacci and Lucas numbers together, which halves two sums in each round.
modulus 2^61 - 1
repeat 300 with u = 0, v = 2 {
  next u = (u + v) / 2
  next v = (5 * u + v) / 2
}
output fibonacci = u
output lucas = v
