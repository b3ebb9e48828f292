import ./helpers { carries, checked_value }

fn routine_for_two_u16s(word_bits: Int, piece_bits: Int) -> Routine {
  Routine(word_bits, piece_bits, [Nat.from_u64(0xffff), Nat.from_u64(0xffff)])
}

type PieceBits = Int where 1 <= it <= 17
type SpareBits = Int where 0 <= it <= 6

test "a constant is split into pieces" (value: u32, piece_bits: PieceBits) {
  code = routine_for_two_u16s(32, piece_bits)
  number = Wide.constant(code, Nat.from_u64(value))
  expect number.widest(code).bit_length() <= piece_bits
  expect number.most(code) == Nat.from_u64(value)
  expect checked_value(code, number.pieces, [0, 0]).to_int() == value
}

test "an input has only as many pieces as its range needs" {
  (most, count) = each((0, 0), (1, 1), (15, 1), (16, 2), (255, 2), (256, 3))
  var code = Routine(8, 4, [Nat.from_u64(u64(most))])
  expect Wide.load(edit code, 0).pieces.size == count
}

test "sums put off their carries until a word is full" {
  var code = routine_for_two_u16s(8, 4)
  x = Wide.load(edit code, 0)
  var sum = Wide {}
  for _ in 0..17 { sum.add(edit code, x) }
  expect carries(code.steps) == 0
  expect sum.widest(code) == Nat.from_u64(255)

  sum.add(edit code, x)
  expect carries(code.steps) == 4
  expect checked_value(code, sum.pieces, [0xffff, 0]).to_int() == 18 * 0xffff
}

test "sums and products are exact in the tightest words" (
  a: u16,
  b: u16,
  piece_bits: PieceBits,
  spare_bits: SpareBits,
) {
  var code = routine_for_two_u16s(2 * piece_bits + spare_bits, piece_bits)
  (x, y) = (Wide.load(edit code, 0), Wide.load(edit code, 1))
  var first = copy x, second = Wide {}
  first.add_product(edit code, x, y)
  first.add(edit code, y)
  second.add_product(edit code, y, first)

  for (p, q) in [(Int(a), Int(b)), (0xffff, 0xffff)] {
    expect checked_value(code, second.pieces, [p, q]).to_int() == q * (p + p * q + q)
  }
}

test "pieces whose product can't fit are refused" {
  var code = routine_for_two_u16s(15, 8), product = Wide {}
  (x, y) = (Wide.load(edit code, 0), Wide.load(edit code, 1))
  expect product.add_product(edit code, x, y) fails Overflow { bits: 16 }
}

test "a square is exact in the tightest words" (
  a: u16,
  piece_bits: PieceBits,
  spare_bits: SpareBits,
) {
  var code = routine_for_two_u16s(2 * piece_bits + spare_bits, piece_bits)
  (x, y) = (Wide.load(edit code, 0), Wide.load(edit code, 1))
  var sum = copy x, square = Wide {}
  sum.add(edit code, y)
  square.add_square(edit code, sum)
  expect checked_value(code, square.pieces, [Int(a), 0xffff]).to_int() == (Int(a) + 0xffff).pow(2)
}
