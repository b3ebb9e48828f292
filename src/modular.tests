import ./helpers { carries, checked_value }

const prime = 65_521

type Residue = Int where 0 <= it < prime
type PieceBits = Int where 1 <= it <= 17
type SpareBits = Int where 0 <= it <= 6

// A routine with two inputs below `prime`.
type Bench { code: Routine, modulus: Modulus, x: Wide, y: Wide }

fn Bench.new(word_bits: Int, piece_bits: Int) -> Bench {
  modulus = Modulus.of(Nat.from_u64(prime)) else panic("it's just under 2^16")
  var code = Routine(word_bits, piece_bits, List.filled(2, Nat.from_u64(prime - 1)))
  (x, y) = (Wide.load(edit code, 0), Wide.load(edit code, 1))
  Bench { code, modulus, x, y }
}

fn Bench.remainder(self, number: Wide, x: Residue, y: Residue) -> Int? {
  @modulus.remainder(checked_value(@code, number.pieces, [x, y])).to_integer().to_int()
}

test "a negated product of products has the right remainder" (
  x: Residue,
  y: Residue,
  piece_bits: PieceBits,
  spare_bits: SpareBits,
) {
  var bench = Bench(2 * piece_bits + spare_bits, piece_bits)
  first = multiply(edit bench.code, bench.modulus, bench.x, bench.y)
  second = multiply(edit bench.code, bench.modulus, bench.y, first)
  negated = negate(edit bench.code, bench.modulus, second)
  expect bench.remainder(negated, x, y) == (-x * y * y).floor_mod(prime)
}

type Exponent = Int where 0 <= it <= 40

test "a power has the remainder of repeated products" (x: Residue, exponent: Exponent) {
  var bench = Bench(16, 6), expected = 1
  for _ in 0..exponent { expected = expected * x % prime }
  raised = power(edit bench.code, bench.modulus, bench.x, Nat.from_u64(u64(exponent)))
  expect bench.remainder(raised, x, 0) == expected
}

// Returns the number of carries in a product where one factor's lowest piece can be up to 60.
fn carries_in_loose_product(word_bits: Int) -> Int {
  var bench = Bench(word_bits, 4)
  var loose = copy bench.x
  for _ in 0..3 { loose.add(edit bench.code, bench.x.pieces_below(1)) }
  _ = multiply(edit bench.code, bench.modulus, bench.y, loose)
  carries(bench.code.steps)
}

test "a factor carries only if its product needs it to" {
  // The fullest column is 60 * 15 + 3 * 15 * 15, or 1,575, and one carry makes that 945.
  expect carries_in_loose_product(11) == 0
  expect carries_in_loose_product(10) == 1
}

test "a square takes one product for each pair of pieces" {
  var bench = Bench(16, 4)
  squared = multiply(edit bench.code, bench.modulus, bench.x, bench.x)
  expect bench.code.steps.count(step => step.operation is :multiply(_, _)) == 10
  expect bench.code.steps.count(step => step.operation is :add(_, _)) <= 7
  expect bench.remainder(squared, prime - 3, 0) == 9
}
