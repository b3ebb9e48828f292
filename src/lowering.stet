// Turns formulas into a routine.
part proofs/in_full, proofs/lowering

import big
import ./formulas { Formulas, Rounds, max_bits }
import ./machine { Run }
import ./modular
import ./modulus { Modulus }
import ./reduction
import ./routine { Overflow, Routine, StepLimit, TooLong, max_steps }
import ./wide { Wide }

pub type WordBits = Int where 2 <= it <= max_bits
pub type PieceBits = Int where 1 <= it <= max_bits

// A routine, its repeats, the pieces of each output, and a heading for the first step of each
// section.
pub data Lowered {
  code: Routine,
  loops: List<Loop>,
  outputs: List<Wide>,
  headings: Map<Size, Text>,
}

// The steps from `first` up to `end` are one round. The `with` names are set to `starts` before the
// first round, and to `nexts` at the end of each.
pub data Loop { count: Rounds, first: Size, end: Size, starts: List<Wide>, nexts: List<Wide> }

// Whether the routine takes every input in the declared ranges, and gives each formula's exact
// remainder, with no carry left in any piece. That's for any loose values of the `with` names, and
// it sets them only to such values. `run_in_full` puts the rounds together.
pub spec fn Lowered.computes(self, source: Formulas) -> Bool {
  are_limits(source, @code.variable_limits)
    and @outputs.size == source.outputs.size
    and @loops.map(repeat => repeat.count) == source.repeats.map(repeat => repeat.count)
    and every run: Run {
      if run.follows(@code) {
        go_round(run, source, @loops) and every at, output in source.outputs {
          is_answer(run, source, output.node, @outputs[at])
        }
      }
    }
}

pub spec fn are_limits(source: Formulas, limits: [big.Nat]) -> Bool {
  source.inputs.size <= limits.size and every at, limit in limits {
    if at < source.inputs.size {
      limit == source.inputs[at].most
    } else {
      limit.value() == big.power(2, source.modulus.bits + 1) - 1
    }
  }
}

// Whether each of `loops` sets its repeat's names rightly, before a round and at its end.
pub spec fn go_round(run: Run, source: Formulas, loops: [Loop]) -> Bool {
  loops.size <= source.repeats.size and every at, repeat in loops {
    are_settings(run, source, source.repeats[at].starts, repeat.starts)
      and are_settings(run, source, source.repeats[at].nexts, repeat.nexts)
  }
}

pub spec fn are_settings(run: Run, source: Formulas, nodes: [Size], numbers: [Wide]) -> Bool {
  numbers.size == nodes.size and every at, x in numbers { is_setting(run, source, nodes[at], x) }
}

pub spec fn is_setting(run: Run, source: Formulas, node: Int, x: Wide) -> Bool {
  stands_for(run, source, node, x) and reduction.is_loose(run, source.modulus, x)
}

pub spec fn is_answer(run: Run, source: Formulas, node: Int, x: Wide) -> Bool {
  x.value(run) == source.exact(run, node).floor_mod(source.modulus.value.value())
    and x.is_carried(run, x.pieces.size)
}

// Whether these are inputs in the declared ranges, followed by any loose values of `with` names.
pub spec fn are_in_range(source: Formulas, variables: [big.Nat]) -> Bool {
  every at, number in variables {
    if at < source.inputs.size {
      number.value() <= source.inputs[at].most.value()
    } else {
      number.value() < big.power(2, source.modulus.bits + 1)
    }
  }
}

// `Lowered.computes` is about every run that follows the routine, and this shows that there are
// such runs. With any variables in range, running straight through gives one, in which every step
// fits in a word, and every output is below the modulus. The command runs only the listed steps,
// which `Pruned.computes` covers.
pub proof fn never_overflows(source: Formulas, lowered: Lowered, variables: List<big.Nat>) {
  require lowered.computes(source), are_in_range(source, variables)

  claim if machine.run_straight(lowered.code, variables) returns run {
    run.follows(lowered.code)
      and (every at in 0..lowered.code.steps.size {
        0 <= run.result(at) < big.power(2, lowered.code.word_bits)
      })
      and (every at in 0..lowered.outputs.size {
        0 <= lowered.outputs[at].value(run) < source.modulus.value.value()
      })
  }
}

// Whether each of `values` has the same remainder as the node at its position.
spec fn stand_for_nodes(run: Run, source: Formulas, values: [Wide]) -> Bool {
  every at, x in values { stands_for(run, source, at, x) }
}

// The same, of those that the next node reads.
spec fn stand_for_operands(run: Run, source: Formulas, values: [Wide]) -> Bool {
  values.size < source.nodes.size and every at in source.nodes[values.size].operands() {
    if at < values.size { stands_for(run, source, at, values[at]) }
  }
}

pub spec fn stands_for(run: Run, source: Formulas, node: Int, x: Wide) -> Bool {
  source.modulus.residue(x.value(run)) == source.modulus.residue(source.exact(run, node))
}

// Fails if the piece size can't work for these formulas, or if they take too many steps with it.
// The steps that are later left out of the listing count too, since they take as much memory.
pub fn lower(
  source: Formulas,
  word_bits: WordBits,
  piece_bits: PieceBits,
  step_limit: StepLimit = max_steps,
) -> Lowered fails Overflow | TooLong {
  // A piece of up to half a word is refused only for length, by the limit that was asked for.
  claim if 2 * piece_bits <= word_bits { never fails Overflow }
  claim before Routine.new(_, _, _, limit) { limit == step_limit }

  claim if piece_bits >= word_bits { fails Overflow }
  claim if succeeds { result.computes(source) }
  claim if succeeds {
    result.code.word_bits == word_bits and result.code.piece_bits == piece_bits
  }

  claim if succeeds {
    every x in result.outputs { x.pieces.size == source.modulus.bits.ceil_div(piece_bits) }
  }

  // Until a `with` name is set or an output is reduced fully, four functions make all the carries.
  // Each of them claims that the bounds called for it.
  claim never uses Routine.shift except [
    wide.add_with_carry,
    Wide.carry,
    reduction.reduce_loosely,
    reduction.reduce_fully,
  ]
  claim never uses Wide.carry except [
    Wide.narrow,
    modular.carry_until_product_fits,
    reduction.reduce_loosely,
    reduction.reduce_fully,
  ]
  claim never uses Wide.narrow except [Wide.add_product, modular.make_room_to_pad]
  claim never uses reduction.reduce_loosely except [Draft.set_names]
  claim Draft.set_names.calls.size <= 2 * source.repeats.size
  claim reduction.reduce_fully.calls.size <= source.outputs.size

  // A word has to have room for a full piece and a carry.
  if piece_bits >= word_bits { fail Overflow { bits: piece_bits + 1 } }

  var code = Routine(word_bits, piece_bits, limits_for(source), step_limit)
  var draft = Draft { uses: source.use_counts() }
  var loops = List<Loop>(), outputs = List<Wide>()
  for at, repeat in source.repeats {
    invariant loops.size == at
    invariant every i, done in loops { done.count == source.repeats[i].count }
    invariant if code.has_small_pieces() { draft.is_workable(code) }
    invariant every run: Run {
      if run.follows(code) { draft.is_right(run, source) and go_round(run, source, loops) }
    }

    draft.lower_nodes(edit code, source, repeat.first)
    starts = draft.set_names(edit code, source, repeat.names, repeat.starts)
    first = code.steps.size
    draft.lower_nodes(edit code, source, repeat.end)
    nexts = draft.set_names(edit code, source, repeat.names, repeat.nexts)
    code.stop_sharing(first)
    loops.push(Loop { count: repeat.count, first, end: code.steps.size, starts, nexts })
  }

  draft.lower_nodes(edit code, source, source.nodes.size)
  for at, output in source.outputs {
    invariant outputs.size == at
    invariant every run: Run {
      if run.follows(code) {
        draft.is_right(run, source)
          and go_round(run, source, loops)
          and every i in 0..at { is_answer(run, source, source.outputs[i].node, outputs[i]) }
      }
    }

    draft.headings[code.steps.size] = "Reduce {output.name} fully"
    outputs.push(reduction.reduce_fully(edit code, source.modulus, draft.values[output.node]))
  }

  Lowered { code, loops, outputs, headings: draft.headings }
}

// Returns the largest that each variable can be. A `with` name is reduced loosely whenever it's
// set, so one limit serves for all of them, in every round.
fn limits_for(source: Formulas) -> List<big.Nat> {
  claim are_limits(source, result)

  var limits = source.inputs.map(input => input.most)
  limits.grow_to(source.variables().names.size, routine.all_ones(source.modulus.loose_bits()))
  limits
}

// The nodes that have been lowered so far.
type Draft { uses: List<Int>, values: List<Wide> = [], headings: Map<Size, Text> = Map() }

spec fn Draft.is_workable(self, code: Routine) -> Bool {
  every x in @values { x.is_workable(code) }
}

// A value is only reduced fully if it's an output. Until then, just its remainder is right.
spec fn Draft.is_right(self, run: Run, source: Formulas) -> Bool {
  stand_for_nodes(run, source, @values)
}

// Lowers the nodes that follow those that are done, up to `end`.
fn Draft.lower_nodes(edit self, edit code: Routine, source: Formulas, end: Size)
    fails Overflow | TooLong {
  require @values.size <= end
  spec has_room = (old code).has_small_pieces() and (old self).is_workable(old code)
  claim if has_room { fails TooLong or (succeeds and @is_workable(code)) }
  claim every run: Run {
    if succeeds and run.follows(code) {
      run.follows(old code) and (not (old self).is_right(run, source) or @is_right(run, source))
    }
  }

  for at in @values.size..end {
    invariant if has_room { @is_workable(code) }

    // Adding steps keeps the earlier values right, and each new one is right because they are.
    invariant every run: Run {
      if run.follows(code) {
        run.follows(old code) and (not (old self).is_right(run, source) or @is_right(run, source))
      }
    }

    if source.titles.get(at) is some(title) { @headings[code.steps.size] = title }
    var value = lower_next(edit code, source, @values)

    // Otherwise each sum that it's in would be long too, and need a fold of its own.
    if @uses[at] > 1 { reduction.fold(edit code, source.modulus, edit value) }
    @values.push(value)
  }
}

// Returns the pieces that set each of `names` to its node.
fn Draft.set_names(
  edit self,
  edit code: Routine,
  source: Formulas,
  names: [Text],
  nodes: [Size],
) -> List<Wide> fails Overflow | TooLong {
  claim @values == old @values
  claim if (old self).is_workable(old code) { never fails Overflow }
  claim every run: Run {
    if succeeds and run.follows(code) {
      run.follows(old code)
        and (not @is_right(run, source) or are_settings(run, source, nodes, result))
    }
  }

  var numbers = List<Wide>()
  for at, node in nodes {
    @headings[code.steps.size] = "Carry {names[at]}"
    numbers.push(reduction.reduce_loosely(edit code, source.modulus, @values[node]))
  }

  numbers
}

// Lowers the node that follows those in `values`.
fn lower_next(edit code: Routine, source: Formulas, values: [Wide]) -> Wide
    fails Overflow | TooLong {
  claim if code.has_small_pieces() and every x in values { x.is_workable(code) } {
    fails TooLong or (succeeds and result.is_workable(code))
  }

  claim every run: Run {
    if succeeds and run.follows(code) { run.follows(old code) }
  }

  claim every run: Run {
    if succeeds and run.follows(code) and stand_for_operands(run, source, values) {
      stands_for(run, source, values.size, result)
    }
  }

  modulus = source.modulus
  match source.nodes[values.size] {
    :variable(variable) => Wide.load(edit code, variable)
    :constant(number) => Wide.constant(code, modulus.remainder(number))
    :sum(a, b) => {
      var sum = copy values[a]
      sum.add(edit code, values[b])
      proof combines_residues(source, values[a], values[b], a, b)
      sum
    }
    :difference(a, b) => {
      negated = modular.negate(edit code, modulus, values[b])
      var sum = copy negated
      sum.add(edit code, values[a])
      proof combines_residues(source, values[a], values[b], a, b)
      proof adds_negation(modulus, negated, values[a], values[b])
      sum
    }
    :product(a, b) => {
      product = modular.multiply(edit code, modulus, values[a], values[b])
      proof combines_residues(source, values[a], values[b], a, b)
      product
    }
    :power(base, exponent) => {
      power = modular.power(edit code, modulus, values[base], exponent)
      proof raises_residue(source, values[base], base, exponent.value())
      power
    }
  }
}
