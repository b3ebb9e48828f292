import ./machine

// Tests that the routine keeps its bounds on these inputs, and returns the value of `number`.
fn value_of(code: Routine, number: Wide, inputs: [u64]) -> Int? {
  run = machine.run_straight(code, inputs.map(input => Nat.from_u64(input)))
  expect run.first_overflow(code.steps, code.word_bits) is none
  run.assemble(number.pieces).to_int()
}

fn routine_for_two_u16s(word_bits: Int, piece_bits: Int) -> Routine {
  Routine(word_bits, piece_bits, [Nat.from_u64(0xffff), Nat.from_u64(0xffff)])
}

fn carries(code: Routine) -> Int { code.steps.count(step => step.operation is :shift(_, _)) }

type PieceBits = Int where 1 <= it <= 17
type SpareBits = Int where 0 <= it <= 6

test "a constant is split into pieces" (value: u32, piece_bits: PieceBits) {
  code = routine_for_two_u16s(32, piece_bits)
  number = Wide.constant(code, Nat.from_u64(value))
  expect number.widest(code).bit_length() <= piece_bits
  expect number.most(code) == Nat.from_u64(value)
  expect value_of(code, number, [0, 0]) == value
}

test "an input has only as many pieces as its range needs" {
  (most, count) = each((0, 0), (1, 1), (15, 1), (16, 2), (255, 2), (256, 3))
  var code = Routine(8, 4, [Nat.from_u64(u64(most))])
  expect Wide.load(edit code, 0).pieces.size == count
}

test "sums put off their carries until a word is full" {
  var code = routine_for_two_u16s(8, 4)
  x = Wide.load(edit code, 0)
  var sum = Wide {}
  for _ in 0..17 { sum.add(edit code, x) }
  expect carries(code) == 0
  expect sum.widest(code) == Nat.from_u64(255)

  sum.add(edit code, x)
  expect carries(code) == 4
  expect value_of(code, sum, [0xffff, 0]) == 18 * 0xffff
}

test "sums and products are exact in the tightest words" (
  a: u16,
  b: u16,
  piece_bits: PieceBits,
  spare_bits: SpareBits,
) {
  var code = routine_for_two_u16s(2 * piece_bits + spare_bits, piece_bits)
  (x, y) = (Wide.load(edit code, 0), Wide.load(edit code, 1))
  var first = copy x, second = Wide {}
  first.add_product(edit code, x, y)
  first.add(edit code, y)
  second.add_product(edit code, y, first)

  for (p, q) in [(Int(a), Int(b)), (0xffff, 0xffff)] {
    expect value_of(code, second, [u64(p), u64(q)]) == q * (p + p * q + q)
  }
}

test "pieces whose product can't fit are refused" {
  var code = routine_for_two_u16s(15, 8), product = Wide {}
  (x, y) = (Wide.load(edit code, 0), Wide.load(edit code, 1))
  expect product.add_product(edit code, x, y) fails Overflow { bits: 16 }
}

test "a square is exact in the tightest words" (
  a: u16,
  piece_bits: PieceBits,
  spare_bits: SpareBits,
) {
  var code = routine_for_two_u16s(2 * piece_bits + spare_bits, piece_bits)
  (x, y) = (Wide.load(edit code, 0), Wide.load(edit code, 1))
  var sum = copy x, square = Wide {}
  sum.add(edit code, y)
  square.add_square(edit code, sum)
  expect value_of(code, square, [a, 0xffff]) == (Int(a) + 0xffff).pow(2)
}
