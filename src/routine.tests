import ./helpers { checked_value }
import ./machine

fn nat(n: u64) -> Nat { Nat.from_u64(n) }

// A routine with 8-bit words and 4-bit pieces, whose one input is at most 0x5f.
fn small_routine() -> Routine { Routine(8, 4, [nat(0x5f)]) }

test "each operation tracks its bound, and gives its value" {
  var code = small_routine()
  (low, high) = (code.load(0, 0), code.load(0, 1))
  product = code.multiply(low, high)
  words = [
    low,
    high,
    product,
    code.add(low, high),
    code.complement(low, nat(5)),
    code.shift(product, 4),
    code.mask(product, 4),
  ]

  expect words.map(word => "{code.most(word)}").join(" ") == "15 5 75 20 20 4 15"

  expect words.map(word => "{checked_value(code, [word], [0x3b])}").join(" ") == "11 3 33 14 9 2 1"
  expect checked_value(code, [low, high], [0x3b]).to_int() == 0x3b
}

test "a step may fill a word, and is refused if it could go one over" {
  var code = small_routine()
  low = code.load(0, 0)
  full = code.add(low, :constant(nat(240)))
  expect code.most(full) == nat(255)
  expect code.add(low, :constant(nat(241))) fails Overflow { bits: 9 }
  expect code.multiply(full, full) fails Overflow { bits: 16 }
}

test "no step is spent on a known value, or twice on the same one" {
  var code = small_routine()
  (low, high) = (code.load(0, 0), code.load(0, 1))
  expect code.load(0, 2) == zero()
  expect code.add(low, zero()) == low
  expect code.multiply(low, zero()) == zero()
  expect code.multiply(:constant(nat(1)), low) == low
  expect code.shift(low, 4) == zero()
  expect code.mask(low, 4) == low
  expect code.mask(:constant(nat(0x73)), 4) == :constant(nat(3))
  expect code.complement(:constant(nat(2)), nat(7)) == :constant(nat(7))
  expect code.steps.size == 2

  product = code.multiply(low, high)
  expect code.multiply(high, low) == product
}

test "a run on an input that's out of range shows the step that left its bound" {
  var code = small_routine()
  _ = (code.load(0, 0), code.load(0, 1))
  expect machine.run_straight(code, [nat(0x60)]).first_overflow(code.steps, code.word_bits) == 1
}

test "a full routine refuses a new step, and still gives known and shared values" {
  var code = Routine(8, 4, [nat(0x5f)], step_limit: 2)
  (low, high) = (code.load(0, 0), code.load(0, 1))
  expect code.add(low, high) fails TooLong { limit: 2 }
  expect code.load(0, 1) == high
  expect code.shift(low, 4) == zero()
  expect code.steps.size == 2
}
