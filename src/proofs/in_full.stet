// Puts the rounds together. This slow model runs every step of the routine again for each round, so
// `Lowered.computes` applies each time. Tests compare it with `rounds.run_listing`.
part of lowering

// Returns the last run. Every run on the way keeps its bounds, however many rounds there are.
pub fn run_in_full(source: Formulas, lowered: Lowered, inputs: [big.Nat]) -> Run {
  proved require lowered.computes(source)
  proved require inputs.size == source.inputs.size, are_in_range(source, inputs)
  claim never uses machine.run_straight except [run_with]

  // Each output is the fully reduced remainder of what the rounds give when they're written out.
  claim every at, output in source.outputs {
    lowered.outputs[at].value(result) == source.answer(inputs, formulas.max_rounds, output.node)
      and lowered.outputs[at].is_carried(result, lowered.outputs[at].pieces.size)
  }

  var variables = copy inputs
  for done, repeat in lowered.loops {
    spec before = source.after_repeats(inputs, formulas.max_rounds, done)

    invariant are_held(source, variables, before)

    written = source.repeats[done]
    prove repeat.count == written.count
    earlier = copy variables
    start = run_with(source, lowered, variables)
    var latest = values_set(source, start, written.starts, repeat.starts)
    proof follows_exact(source, start, variables, before)
    for round in 0..repeat.count {
      spec exact = source.after_rounds(before, written, round)

      invariant source.stand_in(latest, exact) and are_loose(source, latest)
      invariant if round > 0 {
        are_held(source, variables, before + source.after_rounds(before, written, round - 1))
      }

      proof holds_more(source, earlier, before, latest, exact)
      variables = earlier + latest
      run = run_with(source, lowered, variables)
      proof follows_exact(source, run, variables, before + exact)
      latest = values_set(source, run, written.nexts, repeat.nexts)
    }

    variables.append(latest)
  }

  run = run_with(source, lowered, variables)
  proof follows_exact(
    source,
    run,
    variables,
    source.after_repeats(inputs, formulas.max_rounds, source.repeats.size),
  )
  run
}

// The names of later repeats aren't set yet, so they're 0.
fn run_with(source: Formulas, lowered: Lowered, variables: [big.Nat]) -> Run {
  proved require lowered.computes(source), are_in_range(source, variables)
  claim result.follows(lowered.code) and is_run_on(result, variables)
  claim every at, step in lowered.code.steps { 0 <= result.result(at) <= step.most.value() }

  var padded = copy variables
  padded.grow_to(lowered.code.variable_limits.size, big.Nat.zero())
  machine.run_straight(lowered.code, padded)
}

fn values_set(source: Formulas, run: Run, nodes: [Size], numbers: [Wide]) -> List<big.Nat> {
  proved require are_settings(run, source, nodes, numbers)
  claim result.size == nodes.size and are_loose(source, result)
  claim every at, value in result {
    source.modulus.residue(value.value()) == source.modulus.residue(source.exact(run, nodes[at]))
  }

  numbers.map(number => run.assemble(number.pieces).magnitude)
}

spec fn is_run_on(run: Run, variables: [big.Nat]) -> Bool {
  variables.size <= run.variables.size and every at, number in run.variables {
    number.value() == if at < variables.size { variables[at].value() } else { 0 }
  }
}

spec fn are_loose(source: Formulas, values: [big.Nat]) -> Bool {
  every value in values { value.value() < big.power(2, source.modulus.bits + 1) }
}

// Whether `variables` has every input and some `with` names, each in range and with the right
// remainder.
spec fn are_held(source: Formulas, variables: [big.Nat], exact: [Int]) -> Bool {
  source.inputs.size <= variables.size
    and are_in_range(source, variables)
    and source.stand_in(variables, exact)
}

proof fn holds_more(
  source: Formulas,
  variables: [big.Nat],
  exact: [Int],
  more: [big.Nat],
  more_exact: [Int],
) {
  require are_held(source, variables, exact),
    are_loose(source, more),
    source.stand_in(more, more_exact)
  claim are_held(source, variables + more, exact + more_exact)
}

proof fn follows_exact(source: Formulas, run: Run, variables: [big.Nat], exact: [Int]) {
  require is_run_on(run, variables), source.stand_in(variables, exact)
  claim every node: Size {
    source.modulus.residue(source.exact(run, node))
      == source.modulus.residue(source.value_of(exact, node))
  } by {
    source.keeps_residue(formulas.numbers(run.variables), exact, node)
  }
}
