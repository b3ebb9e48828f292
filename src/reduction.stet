// Makes a wide number smaller without changing its remainder.
import big { Nat, power }
import ./machine { Run }
import ./modulus { Modulus, power_of_two }
import ./routine { Bits, Overflow, Routine, TooLong, all_ones }
import ./wide { Wide, piece_count }

// Moves the pieces that are above the modulus's down onto the lowest ones. This leaves the number
// short enough to multiply, but not below the modulus.
pub fn fold(edit code: Routine, modulus: Modulus, edit x: Wide) fails Overflow | TooLong {
  claim if (old x).is_workable(code) { fails TooLong or (succeeds and x.is_workable(code)) }
  claim every run: Run {
    if succeeds and run.follows(code) {
      run.follows(old code) and modulus.residue(x.value(run)) == modulus.residue((old x).value(run))
    }
  }

  count = piece_count(code, modulus.bits)
  weight = modulus.remainder(power_of_two(count * code.piece_bits).to_integer())
  factor = Wide.constant(code, weight)
  while x.pieces.size > count {
    invariant if (old x).is_workable(code) { x.is_workable(code) }
    invariant every run: Run {
      if run.follows(code) {
        run.follows(old code)
          and modulus.residue(x.value(run)) == modulus.residue((old x).value(run))
          and factor.value(run) == modulus.residue(run.weight(count))
      }
    }

    before = x.most(code)
    high = x.pieces_from(count)
    low = x.pieces_below(count)
    prove every run: Run {
      modulus.residue(low.value(run) + high.value(run) * run.weight(count))
        == modulus.residue(low.value(run) + high.value(run) * modulus.residue(run.weight(count)))
    } by {
      modulus.reduces_weight(low.value(run), high.value(run), run.weight(count))
    }

    x = low
    x.add_product(edit code, high, factor)

    // In very small words, carries can loosen the bounds as fast as folding tightens them. A number
    // that stays long only costs more steps.
    if x.most(code).compare(before) >= 0 { break }
  }
}

// Returns the remainder of `number`, with no carry left in any piece.
pub fn reduce_fully(edit code: Routine, modulus: Modulus, number: Wide) -> Wide
    fails Overflow | TooLong {
  claim if number.is_workable(code) { never fails Overflow }
  claim every run: Run {
    if succeeds and run.follows(code) {
      run.follows(old code)
        and result.value(run) == modulus.residue(number.value(run))
        and result.is_carried(run, result.pieces.size)
    }
  }

  claim if succeeds { result.pieces.size == modulus.bits.ceil_div(code.piece_bits) }

  var x = copy number
  fold(edit code, modulus, edit x)
  most = reduce_below_double(edit code, modulus, edit x)

  if most.compare(modulus.value) < 0 { return divide(edit code, x, modulus.bits).0 }
  subtract_once(edit code, modulus, x)
}

// Whether `x` has at most one bit more than the modulus, a piece for each of those bits, and no
// carry left in any piece.
pub spec fn is_loose(run: Run, modulus: Modulus, x: Wide) -> Bool {
  0 <= x.value(run) < power(2, modulus.bits + 1)
    and x.pieces.size * run.piece_bits >= modulus.bits + 1
    and x.is_carried(run, x.pieces.size)
}

// Returns a loose number with the same remainder.
pub fn reduce_loosely(edit code: Routine, modulus: Modulus, number: Wide) -> Wide
    fails Overflow | TooLong {
  claim if number.is_workable(code) { never fails Overflow }
  claim every run: Run {
    if succeeds and run.follows(code) {
      run.follows(old code)
        and modulus.residue(result.value(run)) == modulus.residue(number.value(run))
        and is_loose(run, modulus, result)
    }
  }

  // Each stage is made only if those before it weren't enough.
  bits = modulus.loose_bits()
  var x = copy number
  if x.most(code).bit_length() > bits { fold(edit code, modulus, edit x) }
  if x.most(code).bit_length() > bits { wrap_top(edit code, modulus, edit x) }
  if x.most(code).bit_length() > bits { _ = reduce_below_double(edit code, modulus, edit x) }
  prove every run: Run {
    if run.follows(code) { 0 <= x.value(run) < power(2, bits) }
  }

  divide(edit code, x, bits).0
}

// Returns the largest that the piece at `at` can be, in a loosely reduced number.
pub fn loose_bound(modulus: Modulus, piece_bits: Bits, at: Size) -> Nat {
  claim every run: Run, x: Wide {
    if run.piece_bits == piece_bits and at < x.pieces.size and is_loose(run, modulus, x) {
      x.value_at(run, at) <= result.value()
    }
  } by {
    wide.holds_its_piece(x, at, x.pieces.size)
    big.exponents_add(2, at * piece_bits, modulus.bits + 1 - at * piece_bits)
  }

  all_ones(min(piece_bits, modulus.loose_bits() - at * piece_bits))
}

// Moves what's above the modulus's bits to the bottom. Only the highest pieces carry first, since
// the lower ones will have to afterward.
fn wrap_top(edit code: Routine, modulus: Modulus, edit x: Wide) fails Overflow | TooLong {
  claim if (old x).is_workable(code) { fails TooLong or (succeeds and x.is_workable(code)) }
  claim every run: Run {
    if succeeds and run.follows(code) {
      run.follows(old code) and modulus.residue(x.value(run)) == modulus.residue((old x).value(run))
    }
  }

  top = piece_count(code, modulus.bits) - 1
  var start = top
  while x.pieces_below(start).most(code).compare(modulus.value.shr(1)) >= 0 { start -= 1 }
  for at in start..top {
    invariant if (old x).is_workable(code) { x.is_workable(code) }

    x.carry(edit code, at)
  }

  (low, high) = x.cut(edit code, modulus.bits)
  x = wrap_around(edit code, modulus, low, high)
}

// Subtracts the modulus if `x` is at least that, without a branch. That's just when x + gap reaches
// 2^bits, so it adds the gap that many times, and drops 2^bits.
fn subtract_once(edit code: Routine, modulus: Modulus, x: Wide) -> Wide fails Overflow | TooLong {
  claim if x.is_workable(code) { never fails Overflow }
  claim every run: Run {
    if succeeds and run.follows(code) {
      run.follows(old code) and result.is_carried(run, result.pieces.size)
    }
  }

  claim every run: Run {
    if succeeds and run.follows(code) and 0 <= x.value(run) < 2 * modulus.value.value() {
      result.value(run) == modulus.residue(x.value(run))
    }
  }

  claim if succeeds { result.pieces.size == modulus.bits.ceil_div(code.piece_bits) }

  gap = Wide.constant(code, modulus.gap)
  var raised = copy x, adjusted = copy x
  raised.add(edit code, gap)
  (_, excess) = divide(edit code, raised, modulus.bits)
  prove every run: Run {
    if run.follows(code) and 0 <= x.value(run) < 2 * modulus.value.value() {
      excess.value(run) == if x.value(run) < modulus.value.value() { 0 } else { 1 }
    }
  }

  adjusted.add_product(edit code, excess, gap)
  divide(edit code, adjusted, modulus.bits).0
}

// Returns the bound that `x` then has, which is below twice the modulus.
fn reduce_below_double(edit code: Routine, modulus: Modulus, edit x: Wide) -> Nat
    fails Overflow | TooLong {
  claim if (old x).is_workable(code) { fails TooLong or (succeeds and x.is_workable(code)) }
  claim every run: Run {
    if succeeds and run.follows(code) {
      run.follows(old code)
        and modulus.residue(x.value(run)) == modulus.residue((old x).value(run))
        and 0 <= x.value(run) <= result.value()
    }
  }

  claim if succeeds { result.value() < 2 * modulus.value.value() }

  double = modulus.value.shl(1)

  // If the excess is in the top piece, as it is after a few sums, the others needn't carry yet.
  lower = x.pieces_below(piece_count(code, modulus.bits) - 1)
  if x.most(code).compare(double) >= 0 and lower.most(code).compare(modulus.value.shr(1)) < 0 {
    (low, high) = x.cut(edit code, modulus.bits)
    x = wrap_around(edit code, modulus, low, high)
  }

  // This bound is on the whole number, so unlike those of its pieces, it shrinks in every round.
  var most = x.most(code)
  while most.compare(double) >= 0 {
    invariant if (old x).is_workable(code) { x.is_workable(code) }
    invariant every run: Run {
      if run.follows(code) {
        run.follows(old code)
          and modulus.residue(x.value(run)) == modulus.residue((old x).value(run))
          and 0 <= x.value(run) <= most.value()
      }
    }

    (low, high) = divide(edit code, x, modulus.bits)
    prove every run: Run {
      if run.follows(code) {
        0 <= high.value(run) <= most.value() / power(2, modulus.bits)
      }
    }

    x = wrap_around(edit code, modulus, low, high)
    most = all_ones(modulus.bits).add(most.shr(modulus.bits).mul(modulus.gap))
  }

  most
}

// Returns a smaller stand-in for low + high * 2^bits.
fn wrap_around(edit code: Routine, modulus: Modulus, low: Wide, high: Wide) -> Wide
    fails Overflow | TooLong {
  claim if low.is_workable(code) and high.is_workable(code) {
    fails TooLong or (succeeds and result.is_workable(code))
  }

  claim every run: Run {
    if succeeds and run.follows(code) {
      run.follows(old code)
        and result.value(run) == low.value(run) + high.value(run) * modulus.gap.value()
        and modulus.residue(result.value(run))
          == modulus.residue(low.value(run) + high.value(run) * power(2, modulus.bits))
    }
  }

  var x = copy low
  gap = Wide.constant(code, modulus.gap)
  x.add_product(edit code, high, gap)
  prove every run: Run {
    modulus.residue(x.value(run) + high.value(run) * modulus.value.value())
      == modulus.residue(x.value(run))
  }

  x
}

// Returns the remainder and the quotient of `number` by 2^bits.
fn divide(edit code: Routine, number: Wide, bits: Bits) -> (Wide, Wide) fails Overflow | TooLong {
  claim if number.is_workable(code) {
    fails TooLong or (succeeds and result.0.is_workable(code) and result.1.is_workable(code))
  }

  claim every run: Run {
    if succeeds and run.follows(code) {
      run.follows(old code)
        and number.value(run) == result.0.value(run) + result.1.value(run) * power(2, bits)
        and 0 <= result.0.value(run) < power(2, bits)
        and result.0.is_carried(run, result.0.pieces.size)
    }
  }

  claim if succeeds { result.0.pieces.size == bits.ceil_div(code.piece_bits) }

  var x = copy number
  for at in 0..piece_count(code, bits) - 1 {
    invariant if number.is_workable(code) { x.is_workable(code) }
    invariant every run: Run {
      if run.follows(code) {
        run.follows(old code) and x.value(run) == number.value(run) and x.is_carried(run, at)
      }
    }

    x.carry(edit code, at)
  }

  x.cut(edit code, bits)
}
