// Runs a routine whose repeats go round.
import big { Nat }
import ./formulas { Rounds }
import ./machine { Run }
import ./routine { Routine }
import ./wide { Wide }

// The steps from `first` up to `end` are one round. The `with` names are set to `starts` before the
// first round, and to `nexts` at the end of each. Steps load them as they do inputs.
pub data Loop { count: Rounds, first: Size, end: Size, starts: List<Wide>, nexts: List<Wide> }

// A step left its bounds, or the pieces that were given to a named value did.
pub type OutOfBounds = step(Size) | named(Size)

// Returns the run as it ends, with each repeat's last round in it.
pub fn execute(code: Routine, loops: [Loop], inputs: [Nat], most_rounds: Rounds) -> Run
    fails OutOfBounds {
  var run = Run { piece_bits: code.piece_bits, inputs: copy inputs, results: [] }
  for repeat in loops {
    advance(edit run, code, repeat.first)
    earlier = run.inputs.size
    var latest = read_back(run, code, repeat.starts)
    for _ in 0..min(repeat.count, most_rounds) {
      run.inputs.truncate(earlier)
      run.inputs.append(latest)
      run.results.truncate(repeat.first)
      advance(edit run, code, repeat.end)
      latest = read_back(run, code, repeat.nexts)
    }

    run.inputs.append(latest)
  }

  advance(edit run, code, code.steps.size)
  run
}

fn advance(edit run: Run, code: Routine, end: Size) fails OutOfBounds {
  start = run.results.size
  run.advance(code, end)
  if run.first_overflow(code, start) is some(step) { fail OutOfBounds.step(step) }
}

// Returns the run's next named values. Each has to be what loading it would give, piece by piece.
fn read_back(run: Run, code: Routine, numbers: [Wide]) -> List<Nat> fails OutOfBounds {
  var values = List<Nat>()
  for number in numbers {
    named = run.inputs.size + values.size
    value = run.assemble(number.pieces).magnitude
    if run.has_carry(number) or value.compare(code.input_limits[named]) > 0 {
      fail OutOfBounds.named(named)
    }

    values.push(value)
  }

  values
}
