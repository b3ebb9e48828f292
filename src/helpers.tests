// Helpers that the tests of several modules share.
import big { Integer, Nat }
import ./machine
import ./routine { Routine, Step, Word }

pub fn nats(numbers: [Int]) -> List<Nat> { numbers.map(number => Nat.from_u64(u64(number))) }

// Each carry takes one shift.
pub fn carries(steps: [Step]) -> Int { steps.count(step => step.operation is :shift(_, _)) }

// Runs the routine, expects every step to keep its bounds, and returns the number with these
// pieces.
pub fn checked_value(code: Routine, pieces: [Word], variables: [Int]) -> Integer {
  run = machine.run_straight(code, nats(variables))
  expect run.first_overflow(code.steps, code.word_bits) is none
  run.assemble(pieces)
}
