// Runs a routine as it's listed, with its repeats going round.
import big { Nat }
import ./formulas { Rounds }
import ./machine { Run }
import ./pruning { Block, Pruned, Setting }
import ./routine { Step }
import ./wide { Wide }

// What can be wrong with a listed routine. Only the last needs slow arithmetic to find.
pub type Fault =
  | overflow(step: Size)      // The step left its bounds.
  | out_of_order(step: Size)  // There, a line reads what isn't set yet, or is out of its place.
  | badly_set(name: Text)     // A `with` name was set to pieces that are over their bounds.
  | wrong_output(name: Text)

// Returns the run as it ends, with each repeat's last round in it.
pub fn run_listing(pruned: Pruned, inputs: [Nat], most_rounds: Rounds) -> Run fails Fault {
  claim if succeeds {
    inputs.is_prefix_of(result.variables)
      and result.performs(pruned.steps)
      and is_safe(result, pruned.steps)
      and result.results.size == pruned.steps.size
  }

  // The earlier rounds aren't in the result, but they were checked in the same way.
  claim never uses Run.advance except [perform_and_check]
  claim if succeeds { perform_and_check never failed }

  var run = Run { piece_bits: pruned.piece_bits, variables: copy inputs, results: [] }
  var latest = List<Nat>()  // What the lines just above have set
  for block in pruned.blocks() {
    (earlier, first) = (run.variables.size, run.results.size)
    check_order(pruned.steps, block, first, earlier + latest.size)

    // A round sets just the names that were set above its braces.
    if block.count is not none and block.settings.size != latest.size {
      fail Fault.out_of_order(first)
    }

    spec before = run
    for _ in 0..min(block.count else 1, most_rounds) {
      // Each round is wound back to where the block began, so what's above it stays as it was.
      invariant before.variables.is_prefix_of(run.variables)
        and before.results.is_prefix_of(run.results)

      run.variables.truncate(earlier)
      run.variables.append(latest)
      run.results.truncate(first)
      proof stays_safe(before, run, pruned.steps)
      perform_and_check(edit run, pruned, block.end)
      latest = read_back(run, pruned, block.settings)
    }
  }

  done = run.results.size
  if done != pruned.steps.size or not pruned.outputs.all(output => is_ready(output.number, done)) {
    fail Fault.out_of_order(done)
  }

  run
}

// Whether each step so far gave its outcome, and kept its bound.
pub spec fn is_safe(run: Run, steps: [Step]) -> Bool {
  run.has_begun(steps)
    and every at in 0..run.results.size { 0 <= run.result(at) <= steps[at].most.value() }
}

proof fn stays_safe(run: Run, longer: Run, steps: [Step]) {
  require is_safe(run, steps), run.variables.is_prefix_of(longer.variables)
  require longer.results == run.results, longer.piece_bits == run.piece_bits
  claim is_safe(longer, steps)
}

fn perform_and_check(edit run: Run, pruned: Pruned, end: Size) fails Fault {
  proved require is_safe(run, pruned.steps)
  claim if succeeds { is_safe(run, pruned.steps) and run.results.size == end }
  claim (old run.results).is_prefix_of(run.results)
  claim run.variables == old run.variables and run.piece_bits == old run.piece_bits

  start = run.results.size
  run.advance(pruned.steps, end)
  if run.first_overflow(pruned.steps, pruned.word_bits, start) is some(step) {
    fail Fault.overflow(step)
  }
}

// Fails unless each of the block's lines reads only what's set, when it comes after `first` steps
// and `variable_count` variables, and unless it sets the variables that are next.
fn check_order(steps: [Step], block: Block, first: Size, variable_count: Size) fails Fault {
  if not (first <= block.end <= steps.size) { fail Fault.out_of_order(first) }
  for done in first..block.end {
    if not steps[done].operation.is_ready(done, variable_count) { fail Fault.out_of_order(done) }
  }

  for at, setting in block.settings {
    if setting.variable != variable_count + at or not is_ready(setting.number, block.end) {
      fail Fault.out_of_order(block.end)
    }
  }
}

fn is_ready(number: Wide, done: Size) -> Bool { number.pieces.all(piece => piece.is_set(done)) }

// Returns the values that are set. Each has to be what loading it would give, piece by piece.
fn read_back(run: Run, pruned: Pruned, settings: [Setting]) -> List<Nat> fails Fault {
  settings.map(setting => {
    value = run.assemble(setting.number.pieces).magnitude
    if run.has_carry(setting.number)
        or value.compare(pruned.variable_limits[setting.variable]) > 0 {
      fail Fault.badly_set(pruned.variables.names[setting.variable])
    }

    value
  })
}
