// Runs a routine whose repeats go round.
import big { Nat }
import ./formulas { Rounds }
import ./machine { Run }
import ./routine { Routine }
import ./wide { Wide }

// The steps from `first` up to `end` are one round. The `with` names are set to `starts` before the
// first round, and to `nexts` at the end of each. Steps load them as they do inputs.
pub data Loop { count: Rounds, first: Size, end: Size, starts: List<Wide>, nexts: List<Wide> }

// A step left its bounds, or the pieces that were given to a named value did.
pub type OutOfBounds = step(Size) | named(Size)

// Returns the run as it ends, with each repeat's last round in it.
pub fn execute(code: Routine, loops: [Loop], inputs: [Nat], most_rounds: Rounds) -> Run
    fails OutOfBounds {
  claim if succeeds {
    inputs.is_prefix_of(result.inputs)
      and result.performs(code.steps)
      and is_safe(result, code)
      and result.results.size == code.steps.size
  }

  // The earlier rounds aren't in the result, but they were checked in the same way.
  claim never uses Run.advance except [advance]
  claim if succeeds { advance never failed }

  var run = Run { piece_bits: code.piece_bits, inputs: copy inputs, results: [] }
  for repeat in loops {
    invariant inputs.is_prefix_of(run.inputs) and is_safe(run, code)

    advance(edit run, code, repeat.first)
    earlier = run.inputs.size
    var latest = read_back(run, code, repeat.starts)
    spec before = run
    for _ in 0..min(repeat.count, most_rounds) {
      invariant before.inputs.is_prefix_of(run.inputs) and before.results.is_prefix_of(run.results)
      invariant run.piece_bits == before.piece_bits and is_safe(run, code)

      run.inputs.truncate(earlier)
      run.inputs.append(latest)
      run.results.truncate(repeat.first)
      proof stays_safe(before, run, code)
      advance(edit run, code, repeat.end)
      latest = read_back(run, code, repeat.nexts)
    }

    run.inputs.append(latest)
  }

  advance(edit run, code, code.steps.size)
  run
}

// Whether each step so far gave its outcome, and kept its bound.
pub spec fn is_safe(run: Run, code: Routine) -> Bool {
  run.has_begun(code)
    and every at in 0..run.results.size { 0 <= run.result(at) <= code.steps[at].most.value() }
}

proof fn stays_safe(run: Run, longer: Run, code: Routine) {
  require is_safe(run, code), run.inputs.is_prefix_of(longer.inputs)
  require longer.results == run.results, longer.piece_bits == run.piece_bits
  claim is_safe(longer, code)
}

fn advance(edit run: Run, code: Routine, end: Size) fails OutOfBounds {
  proved require is_safe(run, code)
  claim if succeeds { is_safe(run, code) and run.results.size == end }
  claim (old run.results).is_prefix_of(run.results)
  claim run.inputs == old run.inputs and run.piece_bits == old run.piece_bits

  start = run.results.size
  run.advance(code, end)
  if run.first_overflow(code, start) is some(step) { fail OutOfBounds.step(step) }
}

// Returns the run's next named values. Each has to be what loading it would give, piece by piece.
fn read_back(run: Run, code: Routine, numbers: [Wide]) -> List<Nat> fails OutOfBounds {
  var values = List<Nat>()
  for number in numbers {
    named = run.inputs.size + values.size
    value = run.assemble(number.pieces).magnitude
    if run.has_carry(number) or value.compare(code.input_limits[named]) > 0 {
      fail OutOfBounds.named(named)
    }

    values.push(value)
  }

  values
}
