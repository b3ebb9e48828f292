import ./parser

fn formulas_for(expression: Str) -> Formulas {
  parser.parse("modulus 2^61 - 1 input x, y output r = {expression}")
}

test "a routine for other formulas is caught" {
  source = formulas_for("x * y")
  run_trials(source, lowering.lower(source, 32, 13), 50, 1)
  expect run_trials(
    source,
    lowering.lower(formulas_for("x * x"), 32, 13),
    50,
    1,
  ) fails Disagreement { fault: :wrong_output("r"), .. }
}

test "a result that has the right remainder, and isn't fully reduced, is caught" {
  source = parser.parse("modulus 251 input x <= 251 output r = x")
  unreduced = lowering.lower(parser.parse("modulus 255 input x <= 251 output r = x"), 16, 4)
  expect run_trials(source, unreduced, 1, 1) fails Disagreement { fault: :wrong_output("r"), .. }
}

test "a result with a carry left in a piece is caught" {
  source = parser.parse("modulus 251 output r = 16")
  var lowered = lowering.lower(source, 16, 4)
  lowered.outputs[0].pieces = [:constant(Nat.from_u64(16)), routine.zero()]
  expect find_fault(source, lowered, []) == :wrong_output("r")
}

test "a routine for narrower ranges is caught" {
  narrow = lowering.lower(parser.parse("modulus 251 input x < 100 output r = x"), 16, 4)
  expect run_trials(
    parser.parse("modulus 251 input x output r = x"),
    narrow,
    1,
    1,
  ) fails Disagreement { fault: :overflow(1), .. }
}

test "each kind of input is within its range" (seed: u64, pick: Pick, most: u16) {
  var rng = random.new(seed)
  expect draw(edit rng, pick, Nat.from_u64(most), Nat.from_u64(251)).compare(Nat.from_u64(most))
    <= 0
}
