// Exact arithmetic on numbers that are spread over several words.
import big { Nat }
import ./modulus { power_of_two }
import ./routine { Bits, Overflow, Routine, Word, all_ones, zero }

// A number whose piece i counts units of 2^(i * piece_bits). A piece may hold more than piece_bits,
// and that excess is a carry which has been put off.
pub data Wide { pieces: List<Word> = [] }

pub fn Wide.constant(code: Routine, value: Nat) -> Wide {
  var pieces = List<Word>(), rest = value
  while not rest.is_zero() {
    pieces.push(:constant(rest.low_bits(code.piece_bits)))
    rest = rest.shr(code.piece_bits)
  }

  Wide { pieces }
}

pub fn Wide.load(edit code: Routine, input: Size) -> Wide fails Overflow {
  var pieces = List<Word>()
  for piece in 0..piece_count(code, code.input_limits[input].bit_length()) {
    pieces.push(code.load(input, piece))
  }

  Wide { pieces }
}

// Returns how many pieces a number of `bits` bits takes.
pub fn piece_count(code: Routine, bits: Size) -> Size { bits.ceil_div(code.piece_bits) }

// Above its last piece, a number has zeros.
pub fn Wide.piece(self, at: Size) -> Word {
  if at < @pieces.size { @pieces[at] } else { zero() }
}

// Returns exactly `count` pieces.
pub fn Wide.pieces_below(self, count: Size) -> Wide {
  Wide { pieces: List.filled_by(count, at => @piece(at)) }
}

pub fn Wide.pieces_from(self, start: Size) -> Wide {
  Wide { pieces: copy @pieces[min(start, @pieces.size)..] }
}

fn Wide.set_piece(edit self, at: Size, take word: Word) {
  @pieces.grow_to(at + 1, zero())
  @pieces[at] = word
}

// Returns the largest value that the number could have.
pub fn Wide.most(self, code: Routine) -> Nat {
  var total = Nat.zero()
  for at, piece in @pieces {
    total = total.add(code.most(piece).shl(at * code.piece_bits))
  }

  total
}

// Returns the largest value that any one piece could have.
pub fn Wide.widest(self, code: Routine) -> Nat {
  var widest = Nat.zero()
  for piece in @pieces {
    if code.most(piece).compare(widest) > 0 { widest = code.most(piece) }
  }

  widest
}

pub fn Wide.add(edit self, edit code: Routine, other: Wide) fails Overflow {
  for at, piece in other.pieces { @add_word(edit code, at, piece) }
}

// Adds `word` to the piece at `start`, and carries only if that sum could overflow.
fn Wide.add_word(edit self, edit code: Routine, start: Size, word: Word) fails Overflow {
  var pending = word, at = start
  while not pending.is_zero() {
    (sum, carried) = add_with_carry(edit code, @piece(at), pending)
    @set_piece(at, sum)
    pending = carried
    at += 1
  }
}

// Returns a + b, as what stays in a piece and what has to go to the next one.
fn add_with_carry(edit code: Routine, a: Word, b: Word) -> (Word, Word) fails Overflow {
  if code.can_add(a, b) { return (code.add(a, b), zero()) }

  (larger, smaller) = if code.most(a).compare(code.most(b)) >= 0 { (a, b) } else { (b, a) }
  (low, high) = split(edit code, larger, code.piece_bits)
  if code.can_add(low, smaller) { return (code.add(low, smaller), high) }

  (other_low, other_high) = split(edit code, smaller, code.piece_bits)
  sum = code.add(low, other_low)
  (sum, code.add(high, other_high))
}

// Returns a word's lowest bits, and the rest of it.
fn split(edit code: Routine, word: Word, bits: Size) -> (Word, Word) fails Overflow {
  high = code.shift(word, bits)
  (code.mask(word, bits), high)
}

// Moves the excess of one piece to the next.
pub fn Wide.carry(edit self, edit code: Routine, at: Size) fails Overflow {
  (low, high) = split(edit code, @piece(at), code.piece_bits)
  @set_piece(at, low)
  @add_word(edit code, at + 1, high)
}

// Returns `low` and `high`, such that the number is low + high * 2^bits. Carries that have been put
// off below the cut stay in `low`.
pub fn Wide.cut(self, edit code: Routine, bits: Bits) -> (Wide, Wide) fails Overflow {
  top = piece_count(code, bits) - 1
  top_bits = bits - top * code.piece_bits
  (kept, excess) = split(edit code, @piece(top), top_bits)
  var low = @pieces_below(top), high = Wide {}
  low.pieces.push(kept)
  high.add_word(edit code, 0, excess)

  scale = Wide.constant(code, power_of_two(code.piece_bits - top_bits))
  high.add_product(edit code, @pieces_from(top + 1), scale)
  (low, high)
}

// Carries each piece that could be above `limit`.
pub fn Wide.narrow(edit self, edit code: Routine, limit: Nat) fails Overflow {
  var at = 0
  while at < @pieces.size {
    if code.most(@pieces[at]).compare(limit) > 0 { @carry(edit code, at) }
    at += 1
  }
}

// Adds x * y. It first carries any of their pieces whose product could overflow.
pub fn Wide.add_product(edit self, edit code: Routine, x: Wide, y: Wide) fails Overflow {
  var left = copy x, right = copy y

  // `left` is the first to give way, but carries can't take it below a full piece.
  left_floor = smaller(left.widest(code), all_ones(code.piece_bits))
  right.narrow(edit code, largest_factor(code, left_floor))
  left.narrow(edit code, largest_factor(code, right.widest(code)))
  for at, piece in left.pieces { @add_row(edit code, at, piece, right) }
}

// Adds x * x, with about half the products, since each one off the diagonal appears twice.
pub fn Wide.add_square(edit self, edit code: Routine, x: Wide) fails Overflow {
  widest = x.widest(code)
  if not code.fits(widest.mul(widest).shl(1)) { return @add_product(edit code, x, x) }

  for at, piece in x.pieces {
    square = code.multiply(piece, piece)
    @add_word(edit code, 2 * at, square)
    double = code.add(piece, piece)
    @add_row(edit code, 2 * at + 1, double, x.pieces_from(at + 1))
  }
}

// Adds factor * row, moved up by `start` pieces.
fn Wide.add_row(edit self, edit code: Routine, start: Size, factor: Word, row: Wide)
    fails Overflow {
  for at, piece in row.pieces {
    product = code.multiply(factor, piece)
    @add_word(edit code, start + at, product)
  }
}

// Returns the largest word that can be multiplied by `other` without overflowing.
fn largest_factor(code: Routine, other: Nat) -> Nat {
  full = all_ones(code.word_bits)
  if full.div_rem(other) is some(division) { division.quotient } else { full }
}

fn smaller(a: Nat, b: Nat) -> Nat {
  if a.compare(b) <= 0 { a } else { b }
}
