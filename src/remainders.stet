// Works out the remainders of constants, once the whole file has been read.
part of constants

// A formula is worked out only when it's first needed, so a spare one takes no time.
pub type Remainders { modulus: Modulus, formulas: List<Formula>, found: List<Nat?> }
  // Each remainder that has been found follows from those of its operands. `Remainders.are_exact`
  // shows that it's then the remainder of the formula's exact value.
  claim are_right(@modulus, @formulas, @found)

// Refuses the first divisor that has no reciprocal, even if no output depends on it.
pub fn Remainders.new(take constants: Constants, take modulus: Modulus) -> Remainders
    fails Mistake {
  claim if succeeds {
    result.modulus == old modulus and result.formulas == old constants.formulas
  }

  claim if succeeds {
    every at, formula in result.formulas {
      if formula is :reciprocal(_) { result.found[at] is not none }
    }
  }

  claim if fails { Modulus.reciprocal returned none }

  count = constants.formulas.size
  var remainders = Remainders {
    modulus,
    formulas: constants.formulas,
    found: List.filled(count, none),
  }

  for at in 0..count {
    if remainders.formulas[at] is :reciprocal(_) { _ = remainders.find(at) }
  }

  remainders
}

pub fn Remainders.of(edit self, constant: Constant) -> Nat fails Mistake {
  claim @modulus == old @modulus
  claim if succeeds { result.value() < @modulus.value.value() }

  match constant {
    :exact(value) => @modulus.remainder(value)
    :inexact(inexact) => @find(inexact.formula)
  }
}

// A chain of formulas can be as long as the file, so this doesn't recurse.
fn Remainders.find(edit self, wanted: Size) -> Nat fails Mistake {
  claim @modulus == old @modulus and @formulas == old @formulas
  claim every at, remainder in old @found { remainder is none or @found[at] == remainder }
  claim if succeeds { @found[wanted] == result }
  claim if fails { Modulus.reciprocal returned none }

  var waiting: List<Size> = [wanted]
  while waiting.pop() is some(at) {
    if @found[at] is not none { continue }
    if @formulas[at].operands().first_where(operand => @found[operand] is none) is some(missing) {
      waiting.extend([at, missing])
    } else {
      @found[at] = @formulas[at].remainder(@modulus, @found[..at])
    }
  }

  found_at(@found, wanted)
}

fn Formula.operands(self) -> List<Size> {
  match self {
    :exact(_) => []
    :combined(_, a, b) => [a, b]
    :power(base, _) => [base]
    :reciprocal(divisor) => [divisor.formula]
  }
}

fn Formula.remainder(self, modulus: Modulus, earlier: [Nat?]) -> Nat fails Mistake {
  claim if succeeds { @leaves(result.value(), modulus, earlier, earlier.size) }
  claim if fails { Modulus.reciprocal returned none }

  match self {
    :exact(value) => modulus.remainder(value)
    :combined(operator, a, b) => {
      (x, y) = (found_at(earlier, a), found_at(earlier, b))
      modulus.remainder(operator.apply(x.to_integer(), y.to_integer()))
    }
    :power(base, exponent) =>
      big.pow_mod(found_at(earlier, base), exponent, modulus.value) else panic("a bad modulus")
    :reciprocal(divisor) => {
      remainder = found_at(earlier, divisor.formula)
      modulus.reciprocal(remainder) else fail divisor.refusal(remainder)
    }
  }
}

fn found_at(found: [Nat?], at: Size) -> Nat {
  found[at] else panic("a formula is worked out before it's read")
}

fn Divisor.refusal(self, remainder: Nat) -> Mistake {
  problem = if remainder.is_zero() { "is a multiple of" } else { "shares a factor with" }
  var message: Text = "can't divide by a number that {problem} the modulus"
  if @is_dividend_large {
    message.add(", and what's divided is too large to work out exactly")
  }

  Mistake { start: @start, message }
}
