// Makes a wide number smaller without changing its remainder.
import big { Nat }
import ./modulus { Modulus, power_of_two }
import ./routine { Bits, Overflow, Routine, all_ones }
import ./wide { Wide, piece_count }

// Moves the pieces that are above the modulus's down onto the lowest ones. This leaves the number
// short enough to multiply, but not below the modulus.
pub fn fold(edit code: Routine, modulus: Modulus, edit x: Wide) fails Overflow {
  count = piece_count(code, modulus.bits)
  weight = modulus.remainder(power_of_two(count * code.piece_bits).to_integer())
  factor = Wide.constant(code, weight)
  while x.pieces.size > count {
    before = x.most(code)
    high = x.pieces_from(count)
    x = x.pieces_below(count)
    x.add_product(edit code, high, factor)

    // In very small words, carries can loosen the bounds as fast as folding tightens them. A number
    // that stays long only costs more steps.
    if x.most(code).compare(before) >= 0 { break }
  }
}

// Returns the remainder of `number`, with no carry left in any piece.
pub fn reduce_fully(edit code: Routine, modulus: Modulus, number: Wide) -> Wide fails Overflow {
  var x = copy number
  fold(edit code, modulus, edit x)
  most = reduce_below_double(edit code, modulus, edit x)

  // x + gap reaches 2^bits just when x is at least the modulus. To subtract the modulus without a
  // branch, add the gap that many times, and drop 2^bits.
  if most.compare(modulus.value) >= 0 {
    gap = Wide.constant(code, modulus.gap)
    var raised = copy x
    raised.add(edit code, gap)
    (_, excess) = divide(edit code, raised, modulus.bits)
    x.add_product(edit code, excess, gap)
  }

  divide(edit code, x, modulus.bits).0
}

// Returns the bound that `x` then has, which is below twice the modulus.
fn reduce_below_double(edit code: Routine, modulus: Modulus, edit x: Wide) -> Nat fails Overflow {
  gap = Wide.constant(code, modulus.gap)
  double = modulus.value.shl(1)

  // If the excess is in the top piece, as it is after a few sums, the others needn't carry yet.
  lower = x.pieces_below(piece_count(code, modulus.bits) - 1)
  if x.most(code).compare(double) >= 0 and lower.most(code).compare(modulus.value.shr(1)) < 0 {
    (low, high) = x.cut(edit code, modulus.bits)
    x = low
    x.add_product(edit code, high, gap)
  }

  // This bound is on the whole number, so unlike those of its pieces, it shrinks in every round.
  var most = x.most(code)
  while most.compare(double) >= 0 {
    (low, high) = divide(edit code, x, modulus.bits)
    x = low
    x.add_product(edit code, high, gap)
    most = all_ones(modulus.bits).add(most.shr(modulus.bits).mul(modulus.gap))
  }

  most
}

// Returns the remainder and the quotient of `number` by 2^bits.
fn divide(edit code: Routine, number: Wide, bits: Bits) -> (Wide, Wide) fails Overflow {
  var x = copy number
  for at in 0..piece_count(code, bits) - 1 { x.carry(edit code, at) }
  x.cut(edit code, bits)
}
