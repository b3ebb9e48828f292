// Arithmetic on the values in a file that need no input.
//
// A constant is worked out exactly as it's read, unless a part of it is too large or is a fraction.
// Then its formula is kept, and its remainder waits until the whole file has been read. So no
// remainder can be taken for an exact value, and the modulus can come later.
part remainders, proofs/remainders

import big { Integer, Nat }
import ./formulas { max_bits }
import ./modulus { Modulus }

pub type Constant = exact(Exact) | inexact(Inexact)

// The limit lets in 2^max_bits itself.
pub type Exact = Integer where it.magnitude.bit_length() <= max_bits + 1

pub type Inexact {
  formula: Size,  // A position in `Constants.formulas`
  first_flaw: Flaw,
  has_large_part: Bool,  // This may hold even if the first flaw is a fraction.
}

// A part of a constant that has no exact value. `subject` is what a refusal calls it, such as "this
// power" or a name, and `start` is where it is in the file.
type Flaw { kind: FlawKind, subject: Text, start: Size }

table FlawKind | complaint: Str {
  too_large    | "is too large"
  fraction     | "has a fraction in it, so it can't be used"
}

// A reason to refuse the file, and the place that it points at.
pub data Mistake { start: Size, message: Text }

// Each is named as a refusal calls its result.
pub type Operator = sum | difference | product

// The formulas of a file's inexact constants, and of their parts. No routine works these out.
pub type Constants { formulas: List<Formula> }

// A Size is the position of an earlier formula.
type Formula =
  | exact(Exact)
  | combined(Operator, Size, Size)
  | power(Size, Nat)
  | reciprocal(Divisor)

// If what's divided is too large, there's no telling whether the division comes out whole, so a
// refusal says that too.
type Divisor { formula: Size, start: Size, is_dividend_large: Bool }

pub fn Constants.new() -> Constants { Constants { formulas: [] } }

// Here and below, `start` is where the right-hand side is in the file.
pub fn Constants.combine(
  edit self,
  operator: Operator,
  take a: Constant,
  take b: Constant,
  start: Size,
) -> Constant {
  if a is :exact(x) and b is :exact(y) and Exact.of(operator.apply(x, y)) is some(value) {
    return :exact(value)
  }

  first_flaw = a.first_flaw() else b.first_flaw() else too_large("this {operator.name}", start)
  has_large_part = first_flaw.kind is :too_large or a.has_large_part() or b.has_large_part()
  (left, right) = (@formula_of(a), @formula_of(b))
  :inexact(Inexact { formula: @add(:combined(operator, left, right)), first_flaw, has_large_part })
}

pub fn Constants.power(
  edit self,
  take base: Constant,
  take exponent: Nat,
  start: Size,
) -> Constant {
  if base is :exact(x) and exact_power(x, exponent) is some(value) { return :exact(value) }

  first_flaw = base.first_flaw() else too_large("this power", start)
  has_large_part = first_flaw.kind is :too_large or base.has_large_part()
  raised = @formula_of(base)
  :inexact(Inexact { formula: @add(:power(raised, exponent)), first_flaw, has_large_part })
}

// A quotient of exact constants is exact if it's whole. Any other is a product with a reciprocal.
pub fn Constants.divide(edit self, take a: Constant, take b: Constant, start: Size) -> Constant
    fails Mistake {
  if a is :exact(x) and b is :exact(y) and whole_quotient(x, y) is some(value) {
    return :exact(value)
  }

  reciprocal = @reciprocal(b, start, is_dividend_large: a.has_large_part())
  @combine(:product, a, reciprocal, start)
}

// Whether the divisor shares a factor with the modulus is left for `Remainders.new` to find out.
pub fn Constants.reciprocal(
  edit self,
  take divisor: Constant,
  start: Size,
  is_dividend_large: Bool,
) -> Constant fails Mistake {
  if divisor is :exact(value) and value.is_zero() {
    fail Mistake { start, message: "can't divide by zero" }
  }

  first_flaw = divisor.first_flaw() else Flaw { kind: :fraction, subject: "this quotient", start }
  has_large_part = divisor.has_large_part()
  inverted = Divisor { formula: @formula_of(divisor), start, is_dividend_large }
  :inexact(Inexact { formula: @add(:reciprocal(inverted)), first_flaw, has_large_part })
}

fn Constants.formula_of(edit self, take constant: Constant) -> Size {
  match take constant {
    :exact(value) => @add(:exact(value))
    :inexact(inexact) => inexact.formula
  }
}

fn Constants.add(edit self, take formula: Formula) -> Size {
  @formulas.push(formula)
  @formulas.size - 1
}

// `purpose` is what needs the value, such as "an exponent".
pub fn Constant.exact_value(take self, purpose: Str) -> Exact fails Mistake {
  match take self {
    :exact(value) => value
    :inexact(inexact) => {
      flaw = inexact.first_flaw
      message = "{flaw.subject} {flaw.kind.complaint} for {purpose}"
      fail Mistake { start: flaw.start, message }
    }
  }
}

// Returns the same constant, as a name brings it in at `start`. A `let` may be inexact, so any
// refusal points at where its name is used.
pub fn Constant.used_as(self, name: Str, start: Size) -> Constant {
  :inexact(inexact) = self else return self
  :inexact(Inexact { ..inexact, first_flaw: Flaw { ..inexact.first_flaw, subject: name, start } })
}

fn Constant.first_flaw(self) -> Flaw? {
  if self is :inexact(inexact) { inexact.first_flaw } else { none }
}

fn Constant.has_large_part(self) -> Bool { self is :inexact(inexact) and inexact.has_large_part }

fn too_large(take subject: Text, start: Size) -> Flaw { Flaw { kind: :too_large, subject, start } }

fn Operator.apply(self, a: Integer, b: Integer) -> Integer {
  match self {
    :sum => a.add(b)
    :difference => a.sub(b)
    :product => a.mul(b)
  }
}

fn exact_power(base: Integer, exponent: Nat) -> Exact? {
  // The powers of 0, 1 and -1 repeat, from the first one on.
  if base.magnitude.bit_length() <= 1 and not exponent.is_zero() {
    return Exact.of(base.pow(if exponent.has_bit(0) { 1 } else { 2 }))
  }

  count = try Size.of(try exponent.to_u64())
  if i128(base.magnitude.bit_length() - 1) * count > max_bits { return none }
  Exact.of(base.pow(count))
}

fn whole_quotient(x: Integer, y: Integer) -> Exact? {
  division = try x.div_rem_floor(y)
  if not division.remainder.is_zero() { return none }
  Exact.of(division.quotient)
}
