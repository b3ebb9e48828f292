import ./parser

fn formulas_for(expression: Str) -> Formulas {
  parser.parse("modulus 2^61 - 1 input x, y output r = {expression}")
}

test "a routine for other formulas is caught" {
  source = formulas_for("x * y")
  run_trials(source, lowering.lower(source, 32, 13), 50, 1)
  expect run_trials(
    source,
    lowering.lower(formulas_for("x * x"), 32, 13),
    50,
    1,
  ) fails Disagreement { fault: :wrong_output("r"), .. }
}

test "a result that has the right remainder, and isn't fully reduced, is caught" {
  source = parser.parse("modulus 251 input x <= 251 output r = x")
  unreduced = lowering.lower(parser.parse("modulus 255 input x <= 251 output r = x"), 16, 4)
  expect run_trials(source, unreduced, 1, 1) fails Disagreement { fault: :wrong_output("r"), .. }
}

test "a result with a carry left in a piece is caught" {
  source = parser.parse("modulus 251 output r = 16")
  var lowered = lowering.lower(source, 16, 4)
  lowered.outputs[0].pieces = [:constant(Nat.from_u64(16)), routine.zero()]
  expect find_fault(source, lowered, []) == :wrong_output("r")
}

test "a routine for narrower ranges is caught" {
  narrow = lowering.lower(parser.parse("modulus 251 input x < 100 output r = x"), 16, 4)
  expect run_trials(
    parser.parse("modulus 251 input x output r = x"),
    narrow,
    1,
    1,
  ) fails Disagreement { fault: :overflow(1), .. }
}

test "a fault in any one output is caught" {
  source = parser.parse("modulus 251 input x output a = x output b = x + 1 output c = x + 2")
  var lowered = lowering.lower(source, 16, 4)
  at = each(0..3)
  lowered.outputs[at] = lowered.outputs[(at + 1) % 3]
  expect find_fault(source, lowered, [Nat.zero()]) == :wrong_output(["a", "b", "c"][at])
}

// Returns the inputs on which the trials first find `expression` to be other than 0.
fn first_found(expression: Str, count: Int, seed: u64) -> List<Nat>? {
  (source, always_zero) = (formulas_for(expression), lowering.lower(formulas_for("0"), 32, 13))
  run_trials(source, always_zero, count, seed) catch e { return e.inputs }
  none
}

test "the first trial has the largest inputs, and the second has zeros" {
  expect first_found("x", 1, 1) == List.filled(2, Nat.from_u64((1 << 61) - 2))
  expect first_found("x + 1", 1, 1) is none
  expect first_found("x + 1", 2, 1) == [Nat.zero(), Nat.zero()]
}

test "later trials mix the kinds of input" {
  // By Fermat's theorem, this is 0 unless x is the largest input and y is 0.
  rare = "(1 - (x + 1)^(modulus - 1)) * (1 - y^(modulus - 1))"
  expect first_found(rare, 7, 1) is none
  expect first_found(rare, 1000, 1) == [Nat.from_u64((1 << 61) - 2), Nat.zero()]
}

test "the seed chooses the inputs" {
  expect first_found("x - y", 50, 1) is not none
  expect first_found("x - y", 50, 1) == first_found("x - y", 50, 1)
  expect first_found("x - y", 50, 1) != first_found("x - y", 50, 2)
}

test "inputs are drawn from both sides of each edge" {
  (pick, expected) = each(
    (Pick.near_zero, "0 1 2 3 4"),
    (Pick.near_modulus, "249 250 251 252 253"),
    (Pick.near_largest, "507 508 509 510 511"),
    (Pick.full_pieces, "0 1 3 7 15 31 63 127 255 511"),
  )

  var rng = random.new(1), drawn = Set<u64>()
  for _ in 0..200 {
    drawn.add(
      draw(edit rng, pick, Nat.from_u64(511), Nat.from_u64(251)).to_u64()
        else panic("it's at most 511")
    )
  }

  expect drawn.keys().sorted().map(n => "{n}").join(" ") == expected
}

test "each kind of input is within its range" (seed: u64, pick: Pick, most: u16) {
  var rng = random.new(seed)
  expect draw(edit rng, pick, Nat.from_u64(most), Nat.from_u64(251)).compare(Nat.from_u64(most))
    <= 0
}

fn counter(count: Int, step: Str) -> Formulas {
  parser.parse("modulus 251 repeat {count} with s = 1 \{ next s = {step} } output r = s")
}

test "a trial stops each repeat after 20 rounds, and a whole run doesn't" {
  lowered = lowering.lower(counter(21, "s + 1"), 16, 4)
  expect find_fault(counter(1_000_000_000, "s + 1"), lowered, []) is none
  expect find_fault(counter(20, "s + 1"), lowered, []) is none
  expect find_fault(counter(19, "s + 1"), lowered, []) == :wrong_output("r")
  expect checked_outputs(counter(21, "s + 1"), lowered, [], 1000) == [Nat.from_u64(22)]
  expect checked_outputs(counter(22, "s + 1"), lowered, [], 1000) fails :wrong_output("r")
}

test "a round that goes wrong only after the first is caught" {
  lowered = lowering.lower(counter(2, "s^2 + 1"), 16, 4)
  expect find_fault(counter(2, "s + 1"), lowered, []) == :wrong_output("r")
}

test "a name that's set to pieces over their bounds is caught, even with the right remainder" {
  source = counter(2, "s + 1")
  var lowered = lowering.lower(source, 16, 4)
  pieces: List<Int> = each([252], [2, 15, 2])
  lowered.loops[0].starts[0].pieces = pieces.map(piece => :constant(Nat.from_u64(u64(piece))))
  expect find_fault(source, lowered, []) == :badly_set("s")
}

test "a round that begins where it ends is caught" {
  source = counter(11, "s^2 - 2")
  var lowered = lowering.lower(source, 16, 4)
  lowered.loops[0].first = lowered.loops[0].end
  expect find_fault(source, lowered, []) is not none
}

test "a trial runs the steps that are listed, and no others" {
  // The product is 0, so x's loads aren't listed, and y's second is listed as _1.
  formula = "output r = 0 * x + y"
  narrow = lowering.lower(parser.parse("modulus 251 input x, y < 100 {formula}"), 16, 4)
  source = parser.parse("modulus 251 input x, y {formula}")
  expect find_fault(source, narrow, [Nat.from_u64(250), Nat.zero()]) is none
  expect find_fault(source, narrow, [Nat.zero(), Nat.from_u64(250)]) == :overflow(1)
}
