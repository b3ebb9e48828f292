part proofs/modulus

import big { Nat, power }

// A number that's just under a power of two: `value` is 2^bits - gap. So 2^bits can be replaced by
// the much smaller `gap`, which is how a routine reduces without dividing.
pub type Modulus { pub readonly value: Nat, pub readonly bits: Size, pub readonly gap: Nat }
  claim @value.value() + @gap.value() == power(2, @bits)
  claim @value.value() > 0 and @bits >= 1 and 4 * @gap.value() <= power(2, @bits)

// Returns none unless `value` is at least three quarters of the next power of two above it.
pub fn Modulus.of(value: Nat) -> Modulus? {
  claim if result is some(modulus) { modulus.value == value }

  bits = value.bit_length()
  limit = power_of_two(bits)
  gap = limit.checked_sub(value) else panic("a number is below 2 to its bit length")
  if gap.shl(2).compare(limit) > 0 { return none }
  Modulus { value, bits, gap }
}

pub spec fn Modulus.residue(self, n: Int) -> Int { n.floor_mod(@value.value()) }

// Returns what's left of `number`, from 0 up to the modulus, even if it's negative.
pub fn Modulus.remainder(self, number: big.Integer) -> Nat {
  claim result.value() == @residue(number.value())

  division = number.div_rem_floor(@value.to_integer()) else panic("a modulus isn't zero")
  division.remainder.magnitude
}

// Returns what `number` has to be multiplied by to leave 1, or none if it shares a factor with the
// modulus. This is Euclid's algorithm, since the modulus needn't be prime.
pub fn Modulus.reciprocal(self, number: Nat) -> Nat? {
  claim if result is some(reciprocal) { @residue(number.value() * reciprocal.value()) == 1 }
  claim if result is some(reciprocal) { reciprocal.value() < @value.value() }

  // It gives up only if no number would do.
  claim if result is none {
    every other: Int { @residue(number.value() * other) != 1 }
  }

  var a = copy @value, a_multiplier = big.Integer.from_int(0)
  var b = copy number, b_multiplier = big.Integer.from_int(1)

  // The modulus and `number` stay sums of multiples of a and b, so a factor of those is theirs too.
  spec var in_modulus = (1, 0)
  spec var in_number = (0, 1)
  loop {
    invariant @residue(a.value()) == @residue(number.value() * a_multiplier.value())
    invariant @residue(b.value()) == @residue(number.value() * b_multiplier.value())
    invariant @value.value() == in_modulus.0 * a.value() + in_modulus.1 * b.value()
    invariant number.value() == in_number.0 * a.value() + in_number.1 * b.value()

    division = a.div_rem(b) else break
    spec quotient = division.quotient.value()
    proof @subtracts_multiples(
      a.value(),
      number.value() * a_multiplier.value(),
      b.value(),
      number.value() * b_multiplier.value(),
      quotient,
    )
    next_multiplier = a_multiplier.sub(b_multiplier.mul(division.quotient.to_integer()))
    (a, b) = (b, division.remainder)
    (a_multiplier, b_multiplier) = (b_multiplier, next_multiplier)
    spec in_modulus = (in_modulus.0 * quotient + in_modulus.1, in_modulus.0)
    spec in_number = (in_number.0 * quotient + in_number.1, in_number.0)
  }

  // Now b is 0, and a is the greatest common factor.
  if a.compare(Nat.from_u64(1)) != 0 {
    prove every other: Int { @residue(number.value() * other) != 1 } by {
      @keeps_factor(a.value(), in_modulus.0, in_number.0 * other)
    }

    return none
  }

  proof @keeps_products(number.value(), a_multiplier.value())
  proof @keeps_products(number.value(), @residue(a_multiplier.value()))
  @remainder(a_multiplier)
}

// Returns how many bits a number may have as it goes from one round to the next. The spare bit
// saves the work of reducing it fully.
pub fn Modulus.loose_bits(self) -> Size { @bits + 1 }

pub fn power_of_two(bits: Size) -> Nat {
  claim result.value() == power(2, bits)

  Nat.from_u64(1).shl(bits)
}

test "a modulus is at least three quarters of the next power of two" {
  numbers = List.filled_by(18, n => u64(n))
  accepted = numbers.filter(n => Modulus.of(Nat.from_u64(n)) is not none)
  expect accepted == [3, 6, 7, 12, 13, 14, 15]
}

test "a remainder is never negative" {
  modulus = Modulus.of(Nat.from_u64(251)) else panic("251 is just under 256")
  expect modulus.bits == 8 and modulus.gap == Nat.from_u64(5)
  expect modulus.remainder(big.Integer.from_int(-1)) == Nat.from_u64(250)
  expect modulus.remainder(big.Integer.from_int(502)) == Nat.zero()
}

test "a reciprocal is what a search finds, whether or not the modulus is prime" {
  value = each(3, 6, 7, 12, 15, 243, 251, 254, 255)
  modulus = Modulus.of(Nat.from_u64(u64(value))) else panic("these are just under powers of two")
  for number in 0..=2 * value {
    found = List.filled_by(value, n => n).find_where(n => n * number % value == 1)
    expect modulus.reciprocal(Nat.from_u64(u64(number))) == found.map(n => Nat.from_u64(u64(n)))
  }
}
