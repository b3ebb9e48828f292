// What it means for a constant's remainder to be right.
part of constants

spec fn are_right(modulus: Modulus, formulas: [Formula], found: [Nat?]) -> Bool {
  found.size == formulas.size and every at, entry in found {
    if entry is some(remainder) { formulas[at].leaves(remainder.value(), modulus, found, at) }
  }
}

// Whether `remainder` follows from those that have been found for the formulas before `at`.
spec fn Formula.leaves(self, remainder: Int, modulus: Modulus, found: [Nat?], at: Int) -> Bool {
  at <= found.size and 0 <= remainder < modulus.value.value() and match self {
    :exact(value) => remainder == modulus.residue(value.value())
    :combined(operator, a, b) => max(a, b) < at
      and found[a] is some(x)
      and found[b] is some(y)
      and remainder == modulus.residue(operator.value_of(x.value(), y.value()))
    :power(base, exponent) => base < at
      and found[base] is some(x)
      and remainder == modulus.residue(big.power(x.value(), exponent.value()))
    :reciprocal(divisor) => divisor.formula < at
      and found[divisor.formula] is some(x)
      and modulus.residue(x.value() * remainder) == 1
  }
}

spec fn Operator.value_of(self, a: Int, b: Int) -> Int {
  match self {
    :sum => a + b
    :difference => a - b
    :product => a * b
  }
}

// A formula's exact value, with no modulus. A reciprocal is the number that was found for it.
spec fn Remainders.value_of(self, at: Int) -> Int {
  decreases max(at, 0)

  if not (0 <= at < @formulas.size) { return 0 }
  match @formulas[at] {
    :exact(value) => value.value()
    :combined(operator, a, b) if max(a, b) < at => operator.value_of(@value_of(a), @value_of(b))
    :power(base, exponent) if base < at => big.power(@value_of(base), exponent.value())
    :reciprocal(_) if @found[at] is some(reciprocal) => reciprocal.value()
    else => 0
  }
}

pub proof fn Remainders.are_exact(self, at: Size) {
  require at < @found.size
  claim if @found[at] is some(remainder) { remainder.value() == @modulus.residue(@value_of(at)) }
  decreases at

  if @found[at] is not none {
    match @formulas[at] {
      :exact(_) | :reciprocal(_) => {}
      :combined(_, a, b) => {
        @are_exact(a)
        @are_exact(b)
        @modulus.keeps_sums(@value_of(a), @value_of(b))
        @modulus.keeps_products(@value_of(a), @value_of(b))
      }
      :power(base, exponent) => {
        @are_exact(base)
        @modulus.keeps_powers(@modulus.residue(@value_of(base)), @value_of(base), exponent.value())
      }
    }
  }
}
