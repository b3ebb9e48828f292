// Helpers that the tests of several modules share.
import big { Integer, Nat }
import ./formulas { Formulas }
import ./listing
import ./lowering
import ./machine
import ./parser
import ./pruning { Pruned }
import ./routine { Overflow, Routine, Step, Word }
import ./trials

pub fn nats(numbers: [Int]) -> List<Nat> { numbers.map(number => Nat.from_u64(u64(number))) }

// Each carry takes one shift.
pub fn carries(steps: [Step]) -> Int { steps.count(step => step.operation is :shift(_, _)) }

// Runs the routine, expects every step to keep its bounds, and returns the number with these
// pieces.
pub fn checked_value(code: Routine, pieces: [Word], variables: [Int]) -> Integer {
  run = machine.run_straight(code, nats(variables))
  expect run.first_overflow(code.steps, code.word_bits) is none
  run.assemble(pieces)
}

// The outputs of a file, with spaces between them.
pub fn outputs_of(text: Str, inputs: [Int] = []) -> Text {
  parser.parse(text).evaluate(nats(inputs)).map(value => "{value}").join(" ")
}

// The value of `expression` modulo 251, when x is 7 and y is 10.
pub fn value_of(expression: Str) -> Text {
  outputs_of("modulus 2^8 - 5 input x, y output r = {expression}", [7, 10])
}

// Where and why a file is refused as it's read.
pub fn problem_with(text: Str) -> Text {
  _ = parser.parse(text) catch e { return "{e.line}:{e.column}: {e.message}" }
  "none"
}

pub fn listed(source: Formulas, word_bits: Int, piece_bits: Int) -> Pruned {
  pruning.prune(source, lowering.lower(source, word_bits, piece_bits))
}

// Returns none if the piece size is refused.
pub fn listing_for(text: Str, word_bits: Int, piece_bits: Int) -> Text? {
  source = parser.parse(text)
  pruned = listed(source, word_bits, piece_bits) catch Overflow(_) { return none }
  listing.render(source, pruned)
}

pub fn expect_works(text: Str, word_bits: Int, piece_bits: Int) {
  source = parser.parse(text)
  trials.run_trials(source, listed(source, word_bits, piece_bits), 12, 1)
}
