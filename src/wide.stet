// Exact arithmetic on numbers that are spread over several words.
part proofs/wide

import big { Nat, power }
import ./machine { Run }
import ./modulus { power_of_two }
import ./routine { Bits, Overflow, Routine, TooLong, Word, all_ones, zero }

// A number whose piece i counts units of 2^(i * piece_bits). A piece may hold more than piece_bits,
// and that excess is a carry which has been put off.
pub data Wide { pieces: List<Word> = [] }

// The value that the number has in a run.
pub spec fn Wide.value(self, run: Run) -> Int { @value_below(run, @pieces.size) }

// The value of its lowest `count` pieces.
pub spec fn Wide.value_below(self, run: Run, count: Int) -> Int {
  if count <= 0 { return 0 }
  @value_below(run, count - 1) + @value_at(run, count - 1) * run.weight(count - 1)
}

pub spec fn Wide.value_at(self, run: Run, at: Int) -> Int { run.value(@word_at(at)) }

// The largest value that its lowest `count` pieces could have.
pub spec fn Wide.bound_below(self, code: Routine, count: Int) -> Int {
  if count <= 0 { return 0 }
  @bound_below(code, count - 1)
    + code.bound_of(@word_at(count - 1)) * power(2, (count - 1) * code.piece_bits)
}

// Whether each of the lowest `count` pieces is within the piece size.
pub spec fn Wide.is_carried(self, run: Run, count: Int) -> Bool {
  every at in 0..count { 0 <= @value_at(run, at) < run.weight(1) }
}

// Whether each piece fits in a word that has room for the product of two full pieces. No operation
// refuses such numbers, and each gives another.
pub spec fn Wide.is_workable(self, code: Routine) -> Bool {
  code.has_small_pieces() and every piece in @pieces { piece.fits(code.word_bits) }
}

// Whether no piece has a bound above `limit`.
pub spec fn Wide.is_at_most(self, code: Routine, limit: Int) -> Bool {
  every piece in @pieces { code.is_at_most(piece, limit) }
}

pub spec fn Wide.word_at(self, at: Int) -> Word {
  if 0 <= at < @pieces.size { @pieces[at] } else { :constant(Nat { limbs: [] }) }
}

pub fn Wide.constant(code: Routine, value: Nat) -> Wide {
  claim result.is_at_most(code, power(2, code.piece_bits) - 1)
  claim if code.has_small_pieces() { result.is_workable(code) }
  claim every at in 0..result.pieces.size { result.word_at(at) is :constant(_) }
  claim every run: Run {
    if run.piece_bits == code.piece_bits { result.value(run) == value.value() }
  }

  proof leaves_room(code)
  var x = Wide {}, rest = value
  while not rest.is_zero() {
    invariant every run: Run {
      if run.piece_bits == code.piece_bits {
        x.value(run) + rest.value() * run.weight(x.pieces.size) == value.value()
      }
    }

    proof weights_multiply(x.pieces.size, 1)
    x.push(:constant(rest.low_bits(code.piece_bits)))
    rest = rest.shr(code.piece_bits)
  }

  x
}

pub fn Wide.load(edit code: Routine, variable: Size) -> Wide fails Overflow | TooLong {
  claim if code.has_small_pieces() { fails TooLong or (succeeds and result.is_workable(code)) }
  claim every run: Run {
    if succeeds and run.follows(code) {
      run.follows(old code) and result.value(run) == run.variable(variable)
    }
  }

  var x = Wide {}
  bits = code.variable_limits[variable].bit_length()
  count = piece_count(code, bits)
  for at in 0..count {
    invariant x.pieces.size == at
    invariant every run: Run {
      if run.follows(code) {
        run.follows(old code) and x.value(run) == run.variable(variable) % run.weight(at)
      }
    }

    proof weights_multiply(at, 1)
    x.push(code.load(variable, at))
  }

  proof big.power_of_two_is_monotonic(bits, count * code.piece_bits)
  x
}

// Returns how many pieces a number of `bits` bits takes.
pub fn piece_count(code: Routine, bits: Size) -> Size { bits.ceil_div(code.piece_bits) }

// Above its last piece, a number has zeros.
pub fn Wide.piece(self, at: Size) -> Word {
  claim result == @word_at(at)

  if at < @pieces.size { @pieces[at] } else { zero() }
}

// Returns exactly `count` pieces.
pub fn Wide.pieces_below(self, count: Size) -> Wide {
  claim result.pieces.size == count and every at in 0..count { result.word_at(at) == @word_at(at) }
  claim every run: Run { result.value(run) == @value_below(run, count) }

  Wide { pieces: List.filled_by(count, at => @piece(at)) }
}

pub fn Wide.pieces_from(self, start: Size) -> Wide {
  claim every run: Run {
    @value(run) == @value_below(run, start) + run.weight(start) * result.value(run)
  }

  high = Wide { pieces: copy @pieces[min(start, @pieces.size)..] }
  proof moved_down(self, high, start, high.pieces.size)
  high
}

pub fn Wide.push(edit self, word: Word) {
  claim @pieces == old @pieces + [word]
  claim @pieces.size == old @pieces.size + 1 and @word_at(old @pieces.size) == word
  claim every at in 0..old @pieces.size { @word_at(at) == (old self).word_at(at) }
  claim every run: Run {
    @value(run) == (old self).value(run) + run.value(word) * run.weight(old @pieces.size)
  }

  @set_piece(@pieces.size, word)
}

fn Wide.set_piece(edit self, at: Size, word: Word) {
  claim @pieces.size == max(old @pieces.size, at + 1) and @word_at(at) == word
  claim every i in 0..at { @word_at(i) == (old self).word_at(i) }
  claim every run: Run {
    @value(run)
      == (old self).value(run) + (run.value(word) - (old self).value_at(run, at)) * run.weight(at)
  }

  @pieces.grow_to(at + 1, zero())
  @pieces[at] = word
  proof one_piece_differs(old self, self, at, @pieces.size)
  proof zeros_add_nothing(old self, @pieces.size)
}

// Returns the largest value that the number could have.
pub fn Wide.most(self, code: Routine) -> Nat {
  claim result.value() == @bound_below(code, @pieces.size)
  claim every piece in @pieces {
    if piece is :step(at) { at < code.steps.size }
  }

  claim every run: Run {
    if run.follows(code) { 0 <= @value(run) <= result.value() }
  }

  var total = Nat.zero()
  for at, piece in @pieces {
    invariant total.value() == @bound_below(code, at)
    invariant every run: Run {
      if run.follows(code) { 0 <= @value_below(run, at) <= total.value() }
    }

    total = total.add(code.most(piece).shl(at * code.piece_bits))
  }

  total
}

// Returns the largest value that any one piece could have.
pub fn Wide.widest(self, code: Routine) -> Nat {
  claim @is_at_most(code, result.value())
  claim result.value() == 0 or any piece in @pieces { code.bound_of(piece) == result.value() }

  var widest = Nat.zero()
  for piece in @pieces {
    if code.most(piece).compare(widest) > 0 { widest = code.most(piece) }
  }

  widest
}

pub fn Wide.add(edit self, edit code: Routine, other: Wide) fails Overflow | TooLong {
  claim if (old self).is_workable(old code) and other.is_workable(code) {
    fails TooLong or (succeeds and @is_workable(code))
  }

  claim every run: Run {
    if succeeds and run.follows(code) {
      run.follows(old code) and @value(run) == (old self).value(run) + other.value(run)
    }
  }

  for at, piece in other.pieces {
    invariant if (old self).is_workable(old code) and other.is_workable(code) { @is_workable(code) }
    invariant every run: Run {
      if run.follows(code) {
        run.follows(old code) and @value(run) == (old self).value(run) + other.value_below(run, at)
      }
    }

    @add_word(edit code, at, piece)
  }
}

// Adds `word` to the piece at `start`, and carries only if that sum could overflow.
fn Wide.add_word(edit self, edit code: Routine, start: Size, word: Word) fails Overflow | TooLong {
  claim (old code.steps).is_prefix_of(code.steps)
  claim if (old self).is_workable(old code) and word.fits(code.word_bits) {
    fails TooLong or (succeeds and @is_workable(code))
  }

  claim every run: Run {
    if succeeds and run.follows(code) {
      run.follows(old code)
        and @value(run) == (old self).value(run) + run.value(word) * run.weight(start)
    }
  }

  claim if succeeds {
    every at in 0..start { @word_at(at) == (old self).word_at(at) }
  }

  var pending = word, at = start
  while not pending.is_zero() {
    invariant (old code.steps).is_prefix_of(code.steps)
    invariant if (old self).is_workable(old code) and word.fits(code.word_bits) {
      @is_workable(code) and pending.fits(code.word_bits)
    }

    invariant every run: Run {
      if run.follows(code) {
        run.follows(old code)
          and @value(run) + run.value(pending) * run.weight(at)
            == (old self).value(run) + run.value(word) * run.weight(start)
      }
    }

    proof weights_multiply(at, 1)
    (sum, carried) = add_with_carry(edit code, @piece(at), pending)
    @set_piece(at, sum)
    pending = carried
    at += 1
  }
}

// Returns a + b, as what stays in a piece and what has to go to the next one.
fn add_with_carry(edit code: Routine, a: Word, b: Word) -> (Word, Word) fails Overflow | TooLong {
  // It carries only if the sum could overflow, and twice only if one full piece leaves no room.
  spec bound_a = (old code).bound_of(a)
  spec bound_b = (old code).bound_of(b)
  spec word = power(2, (old code).word_bits)
  claim if bound_a + bound_b < word { Routine.shift never called }
  claim if a.fits((old code).word_bits)
      and b.fits((old code).word_bits)
      and min(bound_a, bound_b) + power(2, (old code).piece_bits) <= word {
    Routine.shift.calls.size <= 1
  }

  claim Routine.shift.calls.size <= 2
  claim (old code.steps).is_prefix_of(code.steps)
  claim if code.has_small_pieces() and a.fits(code.word_bits) and b.fits(code.word_bits) {
    fails TooLong or (succeeds and result.0.fits(code.word_bits) and result.1.fits(code.word_bits))
  }

  claim every run: Run {
    if succeeds and run.follows(code) {
      run.follows(old code)
        and run.value(result.0) + run.value(result.1) * run.weight(1) == run.value(a) + run.value(b)
    }
  }

  if code.can_add(a, b) { return (code.add(a, b), zero()) }

  proof leaves_room(code)
  proof halves(code, code.bound_of(a))
  proof halves(code, code.bound_of(b))
  (larger, smaller) = if code.most(a).compare(code.most(b)) >= 0 { (a, b) } else { (b, a) }
  (low, high) = split(edit code, larger, code.piece_bits)
  if code.can_add(low, smaller) { return (code.add(low, smaller), high) }

  (other_low, other_high) = split(edit code, smaller, code.piece_bits)
  sum = code.add(low, other_low)
  (sum, code.add(high, other_high))
}

// Returns a word's lowest bits, and the rest of it.
fn split(edit code: Routine, word: Word, bits: Size) -> (Word, Word) fails Overflow | TooLong {
  claim (old code.steps).is_prefix_of(code.steps)
  claim if word.fits(code.word_bits) {
    fails TooLong
      or (succeeds
        and result.0.fits(code.word_bits)
        and result.1.fits(code.word_bits)
        and code.is_at_most(result.0, power(2, bits) - 1)
        and code.is_at_most(result.1, (old code).bound_of(word) / power(2, bits)))
  }

  claim every run: Run {
    if succeeds and run.follows(code) {
      run.follows(old code)
        and run.value(result.0) + run.value(result.1) * power(2, bits) == run.value(word)
        and 0 <= run.value(result.0) < power(2, bits)
    }
  }

  high = code.shift(word, bits)
  (code.mask(word, bits), high)
}

// Moves the excess of one piece to the next.
pub fn Wide.carry(edit self, edit code: Routine, at: Size) fails Overflow | TooLong {
  claim (old code.steps).is_prefix_of(code.steps)
  claim if (old self).is_workable(old code) {
    fails TooLong
      or (succeeds
        and @is_workable(code)
        and code.is_at_most(@word_at(at), power(2, code.piece_bits) - 1))
  }

  claim every run: Run {
    if succeeds and run.follows(code) {
      run.follows(old code)
        and @value(run) == (old self).value(run)
        and 0 <= @value_at(run, at) < run.weight(1)
    }
  }

  claim if succeeds {
    every i in 0..at { @word_at(i) == (old self).word_at(i) }
  }

  (low, high) = split(edit code, @piece(at), code.piece_bits)
  proof weights_multiply(at, 1)
  @set_piece(at, low)
  @add_word(edit code, at + 1, high)
}

// Returns `low` and `high`, such that the number is low + high * 2^bits. Carries that have been put
// off below the cut stay in `low`.
pub fn Wide.cut(self, edit code: Routine, bits: Bits) -> (Wide, Wide) fails Overflow | TooLong {
  claim if @is_workable(code) {
    fails TooLong or (succeeds and result.0.is_workable(code) and result.1.is_workable(code))
  }

  claim every run: Run {
    if succeeds and run.follows(code) {
      run.follows(old code)
        and @value(run) == result.0.value(run) + result.1.value(run) * power(2, bits)
    }
  }

  claim if succeeds { result.0.pieces.size == bits.ceil_div(code.piece_bits) }
  claim every run: Run {
    if succeeds and run.follows(code) and @is_carried(run, result.0.pieces.size - 1) {
      result.0.is_carried(run, result.0.pieces.size) and 0 <= result.0.value(run) < power(2, bits)
    }
  }

  top = piece_count(code, bits) - 1
  top_bits = bits - top * code.piece_bits
  (kept, excess) = split(edit code, @piece(top), top_bits)
  var low = @pieces_below(top), high = Wide {}
  low.push(kept)
  high.add_word(edit code, 0, excess)

  scale = Wide.constant(code, power_of_two(code.piece_bits - top_bits))
  above = @pieces_from(top + 1)
  high.add_product(edit code, above, scale)
  proof carried_is_bounded(self, top)
  proof big.power_of_two_is_monotonic(top_bits, code.piece_bits)
  prove every run: Run {
    if run.follows(code) {
      power(2, bits) == power(2, top_bits) * run.weight(top)
        and run.weight(top + 1) == power(2, bits) * scale.value(run)
    }
  } by {
    big.exponents_add(2, top * code.piece_bits, top_bits)
    big.exponents_add(2, bits, code.piece_bits - top_bits)
  }

  prove every run: Run {
    if run.follows(code) {
      low.value(run) == @value_below(run, top) + run.value(kept) * run.weight(top)
        and high.value(run) == run.value(excess) + above.value(run) * scale.value(run)
        and @value_at(run, top) == run.value(kept) + run.value(excess) * power(2, top_bits)
        and @value(run)
          == @value_below(run, top)
            + @value_at(run, top) * run.weight(top)
            + run.weight(top + 1) * above.value(run)
    }
  }

  (low, high)
}

// Carries each piece that could be above `limit`.
pub fn Wide.narrow(edit self, edit code: Routine, limit: Nat) fails Overflow | TooLong {
  claim before Wide.carry(x, routine, at) { routine.bound_of(x.word_at(at)) > limit.value() }
  claim if (old self).is_at_most(old code, limit.value()) {
    Wide.carry never called and self == old self and code.steps == old code.steps
  }

  claim (old code.steps).is_prefix_of(code.steps)

  // A carry leaves a full piece, so it can't meet a lower limit.
  spec can_narrow = (old self).is_workable(old code)
    and (limit.value() >= power(2, (old code).piece_bits) - 1
      or (old self).is_at_most(old code, limit.value()))
  claim if can_narrow {
    fails TooLong or (succeeds and @is_workable(code) and @is_at_most(code, limit.value()))
  }

  claim every run: Run {
    if succeeds and run.follows(code) {
      run.follows(old code) and @value(run) == (old self).value(run)
    }
  }

  var at = 0
  while at < @pieces.size {
    invariant if (old self).is_at_most(old code, limit.value()) {
      Wide.carry never called and self == old self and code.steps == old code.steps
    }

    // A carry changes only its own piece and higher ones, so those that are done stay narrow.
    invariant if can_narrow {
      @is_workable(code)
        and (limit.value() >= power(2, code.piece_bits) - 1 or @is_at_most(code, limit.value()))
        and every i in 0..at { code.is_at_most(@word_at(i), limit.value()) }
    }

    if code.most(@pieces[at]).compare(limit) > 0 { @carry(edit code, at) }
    at += 1
  }
}

// Adds x * y. It first carries any of their pieces whose product could overflow.
pub fn Wide.add_product(edit self, edit code: Routine, x: Wide, y: Wide) fails Overflow | TooLong {
  // The factors carry only if the product of two of their pieces could overflow.
  spec full = power(2, (old code).word_bits) - 1
  spec products_have_room = x.is_at_most(old code, full)
    and y.is_at_most(old code, full)
    and every a in x.pieces { can_multiply(old code, a, y) }
  claim if products_have_room { Wide.carry never called }

  // Then a piece carries only if it has no room for the widest piece that was just measured.
  claim before Wide.narrow(_, routine, limit) {
    last Wide.widest returned other
      and (limit.value() + 1) * max(other.value(), 1) >= power(2, routine.word_bits)
  }

  spec are_workable =
    (old self).is_workable(old code) and x.is_workable(old code) and y.is_workable(old code)
  claim if are_workable { fails TooLong or (succeeds and @is_workable(code)) }
  claim every run: Run {
    if succeeds and run.follows(code) {
      run.follows(old code) and @value(run) == (old self).value(run) + x.value(run) * y.value(run)
    }
  }

  var left = copy x, right = copy y

  // `left` is the first to give way, but carries can't take it below a full piece.
  left_floor = smaller(left.widest(code), all_ones(code.piece_bits))
  right_limit = largest_factor(code, left_floor)
  prove if products_have_room {
    every b in y.pieces { code.bound_of(b) * left_floor.value() <= full }
  }

  proof is_within_limit(code, y, left_floor.value(), right_limit.value())
  proof leaves_room(code)
  prove if are_workable { right_limit.value() >= power(2, code.piece_bits) - 1 }
  right.narrow(edit code, right_limit)

  right_widest = right.widest(code)
  left_limit = largest_factor(code, right_widest)
  prove if are_workable { right_widest.value() <= right_limit.value() }
  prove if are_workable { left_limit.value() >= left_floor.value() }
  prove if products_have_room {
    every a in x.pieces { code.bound_of(a) * right_widest.value() <= full }
  }

  proof is_within_limit(code, x, right_widest.value(), left_limit.value())
  left.narrow(edit code, left_limit)
  for at, piece in left.pieces {
    invariant if are_workable {
      @is_workable(code)
        and left.is_at_most(code, left_limit.value())
        and right.is_at_most(code, right_widest.value())
    }

    invariant every run: Run {
      if run.follows(code) {
        run.follows(old code)
          and left.value(run) == x.value(run)
          and right.value(run) == y.value(run)
          and @value(run) == (old self).value(run) + left.value_below(run, at) * right.value(run)
      }
    }

    proof products_fit(code, piece, left_limit.value(), right, right_widest.value())
    @add_row(edit code, at, piece, right)
  }
}

// Adds x * x, with about half the products, since each one off the diagonal appears twice.
pub fn Wide.add_square(edit self, edit code: Routine, x: Wide) fails Overflow | TooLong {
  spec are_workable = (old self).is_workable(old code) and x.is_workable(old code)
  claim if are_workable { fails TooLong or (succeeds and @is_workable(code)) }
  claim every run: Run {
    if succeeds and run.follows(code) {
      run.follows(old code) and @value(run) == (old self).value(run) + x.value(run) * x.value(run)
    }
  }

  widest = x.widest(code)
  if not code.fits(widest.mul(widest).shl(1)) { return @add_product(edit code, x, x) }

  for at, piece in x.pieces {
    invariant x.is_at_most(code, widest.value())
    invariant if are_workable { @is_workable(code) }
    invariant every run: Run {
      if run.follows(code) {
        run.follows(old code)
          and @value(run)
            == (old self).value(run)
              + x.value_below(run, at) * (2 * x.value(run) - x.value_below(run, at))
      }
    }

    proof weights_multiply(at, at)
    proof weights_multiply(at, at + 1)
    proof products_fit(code, piece, widest.value(), x, widest.value())
    square = code.multiply(piece, piece)
    @add_word(edit code, 2 * at, square)
    double = code.add(piece, piece)
    above = x.pieces_from(at + 1)
    proof products_fit(code, double, 2 * widest.value(), above, widest.value())
    @add_row(edit code, 2 * at + 1, double, above)
  }
}

spec fn can_multiply(code: Routine, factor: Word, row: Wide) -> Bool {
  code.has(factor) and every piece in row.pieces {
    code.has(piece) and code.bound_of(factor) * code.bound_of(piece) < power(2, code.word_bits)
  }
}

// Adds factor * row, moved up by `start` pieces.
fn Wide.add_row(edit self, edit code: Routine, start: Size, factor: Word, row: Wide)
    fails Overflow | TooLong {
  claim (old code.steps).is_prefix_of(code.steps)
  spec has_room = (old self).is_workable(old code) and can_multiply(old code, factor, row)
  claim if has_room { fails TooLong or (succeeds and @is_workable(code)) }
  claim every run: Run {
    if succeeds and run.follows(code) {
      run.follows(old code)
        and @value(run)
          == (old self).value(run) + run.value(factor) * run.weight(start) * row.value(run)
    }
  }

  for at, piece in row.pieces {
    invariant (old code.steps).is_prefix_of(code.steps)
    invariant if has_room { @is_workable(code) }
    invariant every run: Run {
      if run.follows(code) {
        run.follows(old code)
          and @value(run)
            == (old self).value(run)
              + run.value(factor) * run.weight(start) * row.value_below(run, at)
      }
    }

    proof weights_multiply(start, at)
    product = code.multiply(factor, piece)
    @add_word(edit code, start + at, product)
  }
}

// Returns the largest word that can be multiplied by `other` without overflowing.
fn largest_factor(code: Routine, other: Nat) -> Nat {
  claim result.value() < power(2, code.word_bits)
  claim result.value() * other.value() < power(2, code.word_bits)
  claim (result.value() + 1) * max(other.value(), 1) >= power(2, code.word_bits)

  full = all_ones(code.word_bits)
  if full.div_rem(other) is some(division) { division.quotient } else { full }
}

fn smaller(a: Nat, b: Nat) -> Nat {
  if a.compare(b) <= 0 { a } else { b }
}
