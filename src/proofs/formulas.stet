// Lemmas which show that remainders can stand in for the exact variables.
part of formulas

// Whether the first `count` nodes read none but the first `variable_count` variables.
spec fn Formulas.reads_below(self, count: Int, variable_count: Int) -> Bool {
  every at in 0..min(count, @nodes.size) {
    if @nodes[at] is :variable(variable) { variable < variable_count } else { true }
  }
}

// Whether `values` has the remainders of the first nodes, which need nothing but `variables`.
spec fn Formulas.are_worked_out(self, values: [Nat], variables: [Nat]) -> Bool {
  values.size <= @nodes.size
    and @reads_below(values.size, variables.size)
    and every at, value in values {
      value.value() == @modulus.residue(@value_of(numbers(variables), at))
    }
}

proof fn Formulas.ignores_later_variables(self, values: [Nat], fewer: [Nat], more: [Nat]) {
  require @are_worked_out(values, fewer), fewer.is_prefix_of(more)
  claim @are_worked_out(values, more)

  prove numbers(fewer).is_prefix_of(numbers(more))
}

// A variable that's missing counts as 0.
pub proof fn Formulas.keeps_residue(self, given: [Int], exact: [Int], at: Int) {
  require exact.size <= given.size,
    every i, number in given {
      @modulus.residue(number) == @modulus.residue(if i < exact.size { exact[i] } else { 0 })
    }

  claim @modulus.residue(@value_of(given, at)) == @modulus.residue(@value_of(exact, at))
  decreases max(at, 0)

  if 0 <= at < @nodes.size {
    match @nodes[at] {
      :sum(a, b) | :difference(a, b) | :product(a, b) if max(a, b) < at => {
        @keeps_residue(given, exact, a)
        @keeps_residue(given, exact, b)
        @modulus.keeps_sums(@value_of(given, a), @value_of(given, b))
        @modulus.keeps_sums(@value_of(exact, a), @value_of(exact, b))
        @modulus.keeps_products(@value_of(given, a), @value_of(given, b))
        @modulus.keeps_products(@value_of(exact, a), @value_of(exact, b))
      }
      :power(base, exponent) if base < at => {
        @keeps_residue(given, exact, base)
        @modulus.keeps_powers(@value_of(given, base), @value_of(exact, base), exponent.value())
      }
      else => {}
    }
  }
}

proof fn Formulas.gives_residues(self, values: [Nat], variables: [Nat], exact: [Int]) {
  require @are_worked_out(values, variables), @stand_in(variables, exact)
  claim every at, value in values { value.value() == @modulus.residue(@value_of(exact, at)) } by {
    @keeps_residue(numbers(variables), exact, at)
  }
}

pub proof fn Formulas.both_stand_in(self, a: [Nat], x: [Int], b: [Nat], y: [Int]) {
  require @stand_in(a, x), @stand_in(b, y)
  claim @stand_in(a + b, x + y)
}
