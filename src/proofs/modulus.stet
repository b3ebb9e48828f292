// Lemmas about remainders.
part of modulus

pub proof fn Modulus.drops_multiples(self, n: Int, times: Int) {
  claim @residue(n + times * @value.value()) == @residue(n)
}

pub proof fn Modulus.keeps_sums(self, a: Int, b: Int) {
  claim @residue(a + b) == @residue(@residue(a) + @residue(b))
  claim @residue(a - b) == @residue(@residue(a) - @residue(b))

  p = @value.value()
  @drops_multiples(@residue(a) + @residue(b), a.floor_div(p) + b.floor_div(p))
  @drops_multiples(@residue(a) - @residue(b), a.floor_div(p) - b.floor_div(p))
}

pub proof fn Modulus.keeps_products(self, a: Int, b: Int) {
  claim @residue(a * b) == @residue(@residue(a) * @residue(b))

  p = @value.value()
  @drops_multiples(@residue(a) * @residue(b), a.floor_div(p) * b + @residue(a) * b.floor_div(p))
}

pub proof fn Modulus.keeps_powers(self, a: Int, b: Int, exponent: Int) {
  require @residue(a) == @residue(b)
  claim @residue(power(a, exponent)) == @residue(power(b, exponent))

  if exponent > 0 {
    @keeps_powers(a, b, exponent - 1)
    @keeps_products(a, power(a, exponent - 1))
    @keeps_products(b, power(b, exponent - 1))
  }
}

// This is what makes a fold right.
pub proof fn Modulus.reduces_weight(self, low: Int, high: Int, weight: Int) {
  claim @residue(low + high * weight) == @residue(low + high * @residue(weight))

  @drops_multiples(low + high * @residue(weight), high * weight.floor_div(@value.value()))
}
