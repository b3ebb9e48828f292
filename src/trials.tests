import ./helpers { listed }
import ./parser

fn formulas_for(expression: Str) -> Formulas {
  parser.parse("modulus 2^61 - 1 input x, y output r = {expression}")
}

test "a routine for other formulas is caught" {
  source = formulas_for("x * y")
  run_trials(source, listed(source, 32, 13), 50, 1)
  expect run_trials(source, listed(formulas_for("x * x"), 32, 13), 50, 1) fails Disagreement {
    fault: :wrong_output("r"),
    ..,
  }
}

test "a result that has the right remainder, and isn't fully reduced, is caught" {
  source = parser.parse("modulus 251 input x <= 251 output r = x")
  unreduced = listed(parser.parse("modulus 255 input x <= 251 output r = x"), 16, 4)
  expect run_trials(source, unreduced, 1, 1) fails Disagreement { fault: :wrong_output("r"), .. }
}

test "a result with a carry left in a piece is caught" {
  source = parser.parse("modulus 251 output r = 16")
  var pruned = listed(source, 16, 4)
  pruned.outputs[0].number.pieces = [:constant(Nat.from_u64(16)), routine.zero()]
  expect find_fault(source, pruned, []) == :wrong_output("r")
}

test "a routine for narrower ranges is caught" {
  narrow = listed(parser.parse("modulus 251 input x < 100 output r = x"), 16, 4)
  expect run_trials(
    parser.parse("modulus 251 input x output r = x"),
    narrow,
    1,
    1,
  ) fails Disagreement { fault: :overflow(1), .. }
}

test "a fault in any one output is caught" {
  source = parser.parse("modulus 251 input x output a = x output b = x + 1 output c = x + 2")
  var pruned = listed(source, 16, 4)
  at = each(0..3)
  pruned.outputs[at].number = pruned.outputs[(at + 1) % 3].number
  expect find_fault(source, pruned, [Nat.zero()]) == :wrong_output(["a", "b", "c"][at])
}

// Returns the inputs on which the trials first find `expression` to be other than 0.
fn first_found(expression: Str, count: Int, seed: u64) -> List<Nat>? {
  (source, always_zero) = (formulas_for(expression), listed(formulas_for("0"), 32, 13))
  run_trials(source, always_zero, count, seed) catch e { return e.inputs }
  none
}

test "the first trial has the largest inputs, and the second has zeros" {
  expect first_found("x", 1, 1) == List.filled(2, Nat.from_u64((1 << 61) - 2))
  expect first_found("x + 1", 1, 1) is none
  expect first_found("x + 1", 2, 1) == [Nat.zero(), Nat.zero()]
}

test "later trials mix the kinds of input" {
  // By Fermat's theorem, this is 0 unless x is the largest input and y is 0.
  rare = "(1 - (x + 1)^(modulus - 1)) * (1 - y^(modulus - 1))"
  expect first_found(rare, 7, 1) is none
  expect first_found(rare, 1000, 1) == [Nat.from_u64((1 << 61) - 2), Nat.zero()]
}

test "the seed chooses the inputs" {
  expect first_found("x - y", 50, 1) is not none
  expect first_found("x - y", 50, 1) == first_found("x - y", 50, 1)
  expect first_found("x - y", 50, 1) != first_found("x - y", 50, 2)
}

test "inputs are drawn from both sides of each edge" {
  (pick, expected) = each(
    (Pick.near_zero, "0 1 2 3 4"),
    (Pick.near_modulus, "249 250 251 252 253"),
    (Pick.near_largest, "507 508 509 510 511"),
    (Pick.full_pieces, "0 1 3 7 15 31 63 127 255 511"),
  )

  var rng = random.new(1), drawn = Set<u64>()
  for _ in 0..200 {
    drawn.add(
      draw(edit rng, pick, Nat.from_u64(511), Nat.from_u64(251)).to_u64()
        else panic("it's at most 511")
    )
  }

  expect drawn.keys().sorted().map(n => "{n}").join(" ") == expected
}

test "each kind of input is within its range" (seed: u64, pick: Pick, most: u16) {
  var rng = random.new(seed)
  expect draw(edit rng, pick, Nat.from_u64(most), Nat.from_u64(251)).compare(Nat.from_u64(most))
    <= 0
}

fn counter(count: Int, step: Str) -> Formulas {
  parser.parse("modulus 251 repeat {count} with s = 1 \{ next s = {step} } output r = s")
}

test "a trial stops each repeat after 20 rounds, and a whole run doesn't" {
  pruned = listed(counter(21, "s + 1"), 16, 4)
  expect find_fault(counter(1_000_000_000, "s + 1"), pruned, []) is none
  expect find_fault(counter(20, "s + 1"), pruned, []) is none
  expect find_fault(counter(19, "s + 1"), pruned, []) == :wrong_output("r")
  expect checked_outputs(counter(21, "s + 1"), pruned, [], 1000) == [Nat.from_u64(22)]
  expect checked_outputs(counter(22, "s + 1"), pruned, [], 1000) fails :wrong_output("r")
}

test "a round that goes wrong only after the first is caught" {
  pruned = listed(counter(2, "s^2 + 1"), 16, 4)
  expect find_fault(counter(2, "s + 1"), pruned, []) == :wrong_output("r")
}

test "a name that's set to pieces over their bounds is caught, even with the right remainder" {
  source = counter(2, "s + 1")
  var pruned = listed(source, 16, 4)
  pieces: List<Int> = each([252], [2, 15, 2])
  pruned.loops[0].starts[0].pieces = pieces.map(piece => :constant(Nat.from_u64(u64(piece))))
  expect find_fault(source, pruned, []) == :badly_set("s")
}

test "a round that begins where it ends is caught" {
  source = counter(11, "s^2 - 2")
  var pruned = listed(source, 16, 4)
  pruned.loops[0].first = pruned.loops[0].end
  expect find_fault(source, pruned, []) == :out_of_order(0)
}

test "a trial runs the steps that are listed, and no others" {
  // The product is 0, so x's loads aren't listed, and y's second is listed as _1.
  formula = "output r = 0 * x + y"
  narrow = listed(parser.parse("modulus 251 input x, y < 100 {formula}"), 16, 4)
  source = parser.parse("modulus 251 input x, y {formula}")
  expect find_fault(source, narrow, [Nat.from_u64(250), Nat.zero()]) is none
  expect find_fault(source, narrow, [Nat.zero(), Nat.from_u64(250)]) == :overflow(1)
}

// Every step here is needed on its own side of each brace.
fn two_repeats() -> Formulas {
  parser.parse(`
    modulus 251 input x
    repeat 3 with a = x * x, b = x { next a = b next b = a * b - 2 }
    repeat 30 with c = a + b { next c = c^2 + x }
    output r = c + a
    `)
}

test "a brace is caught anywhere but in its place, by a trial and by a whole run" {
  source = two_repeats()
  right = listed(source, 16, each(4, 8))
  (repeat, is_opening, most_rounds) = (each(0, 1), each(true, false), each(trial_rounds, 1000))
  for position in 0..=right.steps.size + 1 {
    var moved = copy right
    edit brace = if is_opening { moved.loops[repeat].first } else { moved.loops[repeat].end }
    brace = position
    inputs = [Nat.from_u64(7)]
    if moved == right {
      expect checked_outputs(source, moved, inputs, most_rounds) succeeds
    } else {
      expect checked_outputs(source, moved, inputs, most_rounds) fails :out_of_order(_)
    }
  }
}

test "a step that's listed above one that it reads is caught" {
  source = two_repeats()
  right = listed(source, 16, 4)
  for at, step in right.steps {
    for operand in step.operation.operands() {
      :step(earlier) = operand else continue
      var swapped = copy right
      swapped.steps.swap(earlier, at)
      expect find_fault(source, swapped, [Nat.from_u64(7)]) == :out_of_order(earlier)
    }
  }
}

test "an output that reads a step that isn't listed is caught" {
  source = two_repeats()
  var pruned = listed(source, 16, 4)
  _ = pruned.steps.pop()
  expect find_fault(source, pruned, [Nat.from_u64(7)]) == :out_of_order(pruned.steps.size)
}

test "a round that leaves a name unset is caught" {
  source = two_repeats()
  var pruned = listed(source, 16, 4)
  _ = pruned.loops[each(0, 1)].nexts.pop()
  expect find_fault(source, pruned, [Nat.from_u64(7)]) is some(:out_of_order(_))
}

test "a line that sets another variable than the one that's next is caught" {
  source = counter(2, "s + 1")
  var pruned = listed(source, 16, 4)
  pruned.variables = two_repeats().variables()
  expect find_fault(source, pruned, []) == :out_of_order(0)
}
