// The operations whose results are only right modulo the modulus.
part proofs/modular

import big { Nat }
import ./machine { Run }
import ./modulus { Modulus }
import ./reduction { fold }
import ./routine { Overflow, Routine, TooLong, Word, all_ones }
import ./wide { Wide }

// Words have no sign, so this subtracts from a multiple of the modulus whose every piece is large
// enough: the number's own bounds, with some padding.
pub fn negate(edit code: Routine, modulus: Modulus, number: Wide) -> Wide fails Overflow | TooLong {
  claim if number.is_workable(code) { fails TooLong or (succeeds and result.is_workable(code)) }
  claim every run: Run {
    if succeeds and run.follows(code) {
      run.follows(old code)
        and modulus.residue(result.value(run)) == modulus.residue(-number.value(run))
    }
  }

  var x = copy number
  padding = make_room_to_pad(edit code, modulus, edit x)
  spec most = x.bound_below(code, x.pieces.size)
  count = max(x.pieces.size, padding.pieces.size)
  spec start = code
  var negated = Wide {}
  for at in 0..count {
    invariant if number.is_workable(code) { negated.is_workable(code) }
    invariant negated.pieces.size == at and start.steps.is_prefix_of(code.steps)
    invariant every run: Run {
      if run.follows(code) {
        run.follows(start)
          and negated.value(run)
            == x.bound_below(start, at) + padding.value_below(run, at) - x.value_below(run, at)
      }
    }

    negated.push(code.complement(x.piece(at), code.most(padding.piece(at))))
  }

  proof wide.zeros_add_nothing(x, count)
  proof wide.zeros_add_nothing(padding, count)
  proof wide.zeros_add_no_bound(x, start, count)
  prove every run: Run {
    modulus.residue(most + modulus.residue(-most) - x.value(run)) == modulus.residue(-x.value(run))
  } by {
    modulus.drops_multiples(-x.value(run), -(-most).floor_div(modulus.value.value()))
  }

  negated
}

// Returns the padding for `x`, after any carries that it takes to fit.
fn make_room_to_pad(edit code: Routine, modulus: Modulus, edit x: Wide) -> Wide
    fails Overflow | TooLong {
  // It carries only if a padded piece could overflow, and then only to make room for one full
  // piece.
  claim before Wide.narrow(_, routine, limit) {
    (any padding_for returned padding { not can_pad(routine, old x, padding) })
      and limit.value() == big.power(2, routine.word_bits) - big.power(2, routine.piece_bits)
  }

  padding = padding_for(code, modulus, x)
  if has_room_for(code, x, padding) { return padding }

  // Each carry changes the padding, so this leaves room for any.
  proof wide.leaves_room(code)
  room = all_ones(code.word_bits).checked_sub(all_ones(code.piece_bits))
    else fail Overflow { bits: code.piece_bits }
  x.narrow(edit code, room)
  padding_for(code, modulus, x)
}

// Returns what brings the bounds of `x` up to a multiple of the modulus.
fn padding_for(code: Routine, modulus: Modulus, x: Wide) -> Wide {
  Wide.constant(code, modulus.remainder(x.most(code).to_integer().neg()))
}

spec fn can_pad(code: Routine, x: Wide, padding: Wide) -> Bool {
  every at, piece in x.pieces {
    code.has(piece)
      and code.bound_of(piece) + code.bound_of(padding.word_at(at)) < big.power(2, code.word_bits)
  }
}

fn has_room_for(code: Routine, x: Wide, padding: Wide) -> Bool {
  claim result == can_pad(code, x, padding)

  for at, piece in x.pieces {
    if not code.can_add(piece, padding.piece(at)) { return false }
  }

  true
}

// The product is left long, since a sum of products only has to be folded once.
pub fn multiply(edit code: Routine, modulus: Modulus, a: Wide, b: Wide) -> Wide
    fails Overflow | TooLong {
  claim if a.is_workable(code) and b.is_workable(code) {
    fails TooLong or (succeeds and result.is_workable(code))
  }

  claim every run: Run {
    if succeeds and run.follows(code) {
      run.follows(old code)
        and modulus.residue(result.value(run)) == modulus.residue(a.value(run) * b.value(run))
    }
  }

  if a == b { return square(edit code, modulus, a) }

  // The remainder of a factor such as -3 is as wide as the modulus, so its sign is kept apart.
  (x, y) = if small_negation(code, modulus, a) is some(factor) {
    (factor, copy b)
  } else if small_negation(code, modulus, b) is some(factor) {
    (copy a, factor)
  } else {
    return multiply_pieces(edit code, modulus, a, b)
  }

  product = multiply_pieces(edit code, modulus, x, y)
  proof negates_product(modulus, a, b, x, y, product)
  negate(edit code, modulus, product)
}

// Returns -x, if `x` is a constant and that has at most half the bits of the modulus.
fn small_negation(code: Routine, modulus: Modulus, x: Wide) -> Wide? {
  claim if result is some(negation) {
    (not code.has_small_pieces() or negation.is_workable(code)) and every run: Run {
      if run.piece_bits == code.piece_bits { are_opposite(run, modulus, negation, x) }
    }
  }

  if not x.pieces.all(piece => piece is :constant(_)) { return none }
  proof constant_is_its_bound(code, x, x.pieces.size)
  negation = modulus.remainder(x.most(code).to_integer().neg())
  if negation.is_zero() or 2 * negation.bit_length() > modulus.bits { return none }
  Wide.constant(code, negation)
}

spec fn are_opposite(run: Run, modulus: Modulus, x: Wide, y: Wide) -> Bool {
  x.value(run) == modulus.residue(-y.value(run))
}

fn multiply_pieces(edit code: Routine, modulus: Modulus, a: Wide, b: Wide) -> Wide
    fails Overflow | TooLong {
  claim if a.is_workable(code) and b.is_workable(code) {
    fails TooLong or (succeeds and result.is_workable(code))
  }

  claim every run: Run {
    if succeeds and run.follows(code) {
      run.follows(old code)
        and modulus.residue(result.value(run)) == modulus.residue(a.value(run) * b.value(run))
    }
  }

  var x = copy a, y = copy b, product = Wide {}
  fold(edit code, modulus, edit x)
  fold(edit code, modulus, edit y)

  // Carries in the looser factor may spare the other one.
  if x.widest(code).compare(y.widest(code)) < 0 { swap(edit x, edit y) }
  tighten(edit code, modulus, edit x, y)
  tighten(edit code, modulus, edit y, x)
  product.add_product(edit code, x, y)
  proof multiplies_residues(modulus, x, y)
  product
}

fn square(edit code: Routine, modulus: Modulus, a: Wide) -> Wide fails Overflow | TooLong {
  claim if a.is_workable(code) { fails TooLong or (succeeds and result.is_workable(code)) }
  claim every run: Run {
    if succeeds and run.follows(code) {
      run.follows(old code)
        and modulus.residue(result.value(run)) == modulus.residue(a.value(run) * a.value(run))
    }
  }

  var x = copy a, product = Wide {}
  fold(edit code, modulus, edit x)
  tighten(edit code, modulus, edit x, none)
  product.add_square(edit code, x)
  proof multiplies_residues(modulus, x, x)
  product
}

pub fn power(edit code: Routine, modulus: Modulus, base: Wide, exponent: Nat) -> Wide
    fails Overflow | TooLong {
  claim if base.is_workable(code) { fails TooLong or (succeeds and result.is_workable(code)) }
  claim every run: Run {
    if succeeds and run.follows(code) {
      run.follows(old code)
        and modulus.residue(result.value(run))
          == modulus.residue(big.power(base.value(run), exponent.value()))
    }
  }

  if exponent.is_zero() { return Wide.constant(code, Nat.from_u64(1)) }

  var total = copy base
  for bit in reverse 0..exponent.bit_length() - 1 {
    invariant if base.is_workable(code) { total.is_workable(code) }
    invariant every run: Run {
      if run.follows(code) {
        run.follows(old code)
          and modulus.residue(total.value(run))
            == modulus.residue(big.power(base.value(run), exponent.value() / big.power(2, bit)))
      }
    }

    proof takes_next_bit(modulus, base, total, exponent.value(), bit)
    total = square(edit code, modulus, total)
    proof multiplies_residues(modulus, total, base)
    if exponent.has_bit(bit) { total = multiply(edit code, modulus, total, base) }
  }

  total
}

// Carries the pieces of `x`, lowest first, until its product with `other`, or else with itself,
// needs no carry, or until more would be no help. That's cheaper than leaving it to the product,
// since a factor has n pieces and the product has n^2 terms.
fn tighten(edit code: Routine, modulus: Modulus, edit x: Wide, other: Wide?)
    fails Overflow | TooLong {
  claim if (old x).is_workable(code) { fails TooLong or (succeeds and x.is_workable(code)) }
  claim every run: Run {
    if succeeds and run.follows(code) {
      run.follows(old code) and modulus.residue(x.value(run)) == modulus.residue((old x).value(run))
    }
  }

  loop {
    invariant if (old x).is_workable(code) { x.is_workable(code) }

    before = x.widest(code)
    if carry_until_product_fits(edit code, edit x, other) { return }
    fold(edit code, modulus, edit x)
    if x.widest(code).compare(before) >= 0 { return }
  }
}

// Makes one pass over the pieces of `x`. Returns true if it stopped because the product fits.
fn carry_until_product_fits(edit code: Routine, edit x: Wide, other: Wide?) -> Bool
    fails Overflow | TooLong {
  // A piece carries only while some column could overflow, and if it's over one and a half pieces.
  claim before Wide.carry(factor, routine, at) {
    not columns_fit(routine, factor, other else factor)
      and 2 * routine.bound_of(factor.word_at(at)) > 3 * big.power(2, routine.piece_bits)
  }

  claim if (old x).is_workable(code) { fails TooLong or (succeeds and x.is_workable(code)) }
  claim every run: Run {
    if succeeds and run.follows(code) {
      run.follows(old code) and x.value(run) == (old x).value(run)
    }
  }

  for at in 0..x.pieces.size {
    invariant if (old x).is_workable(code) { x.is_workable(code) }

    if not is_worth_carrying(code, x.piece(at)) { continue }
    if product_fits(code, x, other else x) { return true }
    x.carry(edit code, at)
  }

  false
}

// A piece is always a little over after it takes a carry, so chasing that would never end.
fn is_worth_carrying(code: Routine, piece: Word) -> Bool {
  code.most(piece).compare(Nat.from_u64(3).shl(code.piece_bits - 1)) > 0
}

// The bound of one column of x * y, counting only the lowest `count` pieces of `x`.
spec fn column_bound(code: Routine, x: Wide, y: Wide, column: Int, count: Int) -> Int {
  claim result >= 0

  if count <= 0 { return 0 }
  column_bound(code, x, y, column, count - 1)
    + code.bound_of(x.word_at(count - 1)) * code.bound_of(y.word_at(column - (count - 1)))
}

spec fn columns_fit(code: Routine, x: Wide, y: Wide) -> Bool {
  every column in 0..x.pieces.size + y.pieces.size {
    column_bound(code, x, y, column, x.pieces.size) < big.power(2, code.word_bits)
  }
}

// Returns true if every column of x * y is sure to fit in a word.
fn product_fits(code: Routine, x: Wide, y: Wide) -> Bool {
  claim result == columns_fit(code, x, y)

  proof columns_hold_products(code, x, y)
  if not code.fits(x.widest(code).mul(y.widest(code))) { return false }

  var columns = List.filled(x.pieces.size + y.pieces.size, Nat.zero())
  for i, a in x.pieces {
    invariant every column, sum in columns {
      sum.value() == column_bound(code, x, y, column, i)
        and sum.value() < big.power(2, code.word_bits)
    }

    for j, b in y.pieces {
      invariant every column, sum in columns {
        sum.value() == column_bound(code, x, y, column, if column < i + j { i + 1 } else { i })
          and sum.value() < big.power(2, code.word_bits)
      }

      proof columns_grow(code, x, y, i + j, i + 1, x.pieces.size)
      columns[i + j] = columns[i + j].add(code.most(a).mul(code.most(b)))
      if not code.fits(columns[i + j]) { return false }
    }
  }

  true
}
