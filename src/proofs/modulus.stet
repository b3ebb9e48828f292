// Lemmas about remainders.
part of modulus

pub proof fn Modulus.drops_multiples(self, n: Int, times: Int) {
  claim @residue(n + times * @value.value()) == @residue(n)
}

pub proof fn Modulus.keeps_sums(self, a: Int, b: Int) {
  claim @residue(a + b) == @residue(@residue(a) + @residue(b))
  claim @residue(a - b) == @residue(@residue(a) - @residue(b))

  p = @value.value()
  @drops_multiples(@residue(a) + @residue(b), a.floor_div(p) + b.floor_div(p))
  @drops_multiples(@residue(a) - @residue(b), a.floor_div(p) - b.floor_div(p))
}

pub proof fn Modulus.keeps_products(self, a: Int, b: Int) {
  claim @residue(a * b) == @residue(@residue(a) * @residue(b))

  p = @value.value()
  @drops_multiples(@residue(a) * @residue(b), a.floor_div(p) * b + @residue(a) * b.floor_div(p))
}

pub proof fn Modulus.keeps_powers(self, a: Int, b: Int, exponent: Int) {
  require @residue(a) == @residue(b)
  claim @residue(power(a, exponent)) == @residue(power(b, exponent))

  if exponent > 0 {
    @keeps_powers(a, b, exponent - 1)
    @keeps_products(a, power(a, exponent - 1))
    @keeps_products(b, power(b, exponent - 1))
  }
}

// This is what makes a fold right.
pub proof fn Modulus.reduces_weight(self, low: Int, high: Int, weight: Int) {
  claim @residue(low + high * weight) == @residue(low + high * @residue(weight))

  @drops_multiples(low + high * @residue(weight), high * weight.floor_div(@value.value()))
}

// This is what makes a step of Euclid's algorithm right.
proof fn Modulus.subtracts_multiples(self, a: Int, x: Int, b: Int, y: Int, times: Int) {
  require @residue(a) == @residue(x), @residue(b) == @residue(y)
  claim @residue(a - b * times) == @residue(x - y * times)

  @keeps_products(b, times)
  @keeps_products(y, times)
  @keeps_sums(a, b * times)
  @keeps_sums(x, y * times)
}

// A multiple of one of the modulus's factors leaves a multiple of that factor, and so never 1.
proof fn Modulus.keeps_factor(self, factor: Int, cofactor: Int, times: Int) {
  require @value.value() == cofactor * factor, factor >= 0, factor != 1
  claim @residue(times * factor) != 1
}
