import big
import ./helpers { checked_value }

fn modulus_of(value: Int) -> Modulus? { Modulus.of(Nat.from_u64(u64(value))) }

// Builds a routine that reduces an input of up to `most`, and tries it on every such input.
fn expect_reduces_all(value: Int, most: Int, word_bits: Int, piece_bits: Int) {
  modulus = modulus_of(value) else return
  var code = Routine(word_bits, piece_bits, [Nat.from_u64(u64(most))])
  input = Wide.load(edit code, 0)
  reduced = reduce_fully(edit code, modulus, input)
  expect reduced.pieces.size == modulus.bits.ceil_div(piece_bits)
  expect reduced.widest(code).bit_length() <= piece_bits

  for n in 0..=most {
    expect checked_value(code, reduced.pieces, [n]).to_int() == n % value
  }
}

test "every small number is fully reduced, by every small modulus" {
  for value in 3..32 {
    for piece_bits in 1..=6 { expect_reduces_all(value, 300, 2 * piece_bits, piece_bits) }
  }
}

test "a number that only just reaches the modulus, or twice it, is reduced" {
  for most in [0, 60, 61, 63, 64, 121, 122, 127] {
    for piece_bits in 1..=4 { expect_reduces_all(61, most, 8, piece_bits) }
  }
}

test "a number whose bounds are below the modulus takes no steps to reduce" {
  modulus = modulus_of(251) else panic("251 is just under 256")
  var code = Routine(8, 3, [Nat.from_u64(127)])
  input = Wide.load(edit code, 0)
  expect reduce_fully(edit code, modulus, input) == input
  expect code.steps.size == 3
}

test "a fold keeps the remainder, in as many pieces as the modulus has" (n: u32) {
  modulus = modulus_of(1021) else panic("1021 is just under 1024")
  var code = Routine(16, 4, [Nat.from_u64(0xffff_ffff)])
  var x = Wide.load(edit code, 0)
  fold(edit code, modulus, edit x)
  expect x.pieces.size == 3

  value = checked_value(code, x.pieces, [Int(n)])
  expect modulus.remainder(value) == Nat.from_u64(n % 1021)
}

test "every small number is reduced loosely, by every small modulus" {
  modulus = modulus_of(each(3..32)) else return
  spare_bits = each(0, 3)
  for piece_bits in 1..=6 {
    // Adding the input to itself leaves a carry in each piece.
    var code = Routine(2 * piece_bits + spare_bits, piece_bits, [Nat.from_u64(200)])
    input = Wide.load(edit code, 0)
    var x = copy input
    for _ in 0..2 { x.add(edit code, input) }
    loose = reduce_loosely(edit code, modulus, x)
    expect loose.widest(code).bit_length() <= piece_bits
    expect loose.most(code).bit_length() <= modulus.bits + 1

    for n in 0..=200 {
      expect modulus.remainder(checked_value(code, loose.pieces, [n]))
        == modulus.remainder(big.Integer.from_int(3 * n))
    }
  }
}

test "a number that's already loosely reduced takes no steps" {
  modulus = modulus_of(251) else panic("251 is just under 256")
  var code = Routine(16, each(1..16), [Nat.from_u64(511)])
  input = Wide.load(edit code, 0)
  expect reduce_loosely(edit code, modulus, input) == input
  expect code.steps.size == input.pieces.size
}
