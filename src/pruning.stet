// Leaves out the steps that no output needs, and numbers the rest as they're printed.
part proofs/pruning

import big { Nat }
import ./formulas { Formulas, Rounds }
import ./lowering { Loop, Lowered, are_settings, go_round, is_answer, is_setting }
import ./machine { Run }
import ./routine { Bits, Operation, Routine, Step, Word }
import ./variables { Variables }
import ./wide { Wide }

pub data NamedOutput { name: Text, number: Wide }

// A routine as it's listed. A heading goes above the step at its position.
pub data Pruned {
  word_bits: Bits,
  piece_bits: Bits,
  variables: Variables,
  variable_limits: List<Nat>,
  steps: List<Step>,
  loops: List<Loop>,
  headings: Map<Size, Text>,
  outputs: List<NamedOutput>,
}

// A stretch of a listing: the steps that follow the last block's, up to `end`, and then the lines
// that set variables. If it has a count, all of those are between a repeat's braces.
pub data Block { count: Rounds? = none, end: Size, settings: List<Setting> = [] }

// The lines that set one variable's pieces. At the end of a round, that's the variable for after
// the repeat, and any further round begins with the same value.
pub data Setting { variable: Size, number: Wide }

// Lays the routine out from top to bottom. It's both printed and run by these blocks, so a trial
// finds the braces where a reader does.
pub fn Pruned.blocks(self) -> List<Block> {
  var blocks = List<Block>()
  for at, repeat in @loops {
    starts = settings_for(repeat.starts, name => @variables.in_round(at, name))
    nexts = settings_for(repeat.nexts, name => @variables.after_repeat(at, name))
    blocks.push(Block { end: repeat.first, settings: starts })
    blocks.push(Block { count: repeat.count, end: repeat.end, settings: nexts })
  }

  blocks + [Block { end: @steps.size }]
}

fn settings_for(numbers: [Wide], variable_of: fn(Size) -> Size) -> List<Setting> {
  List.filled_by(numbers.size, name => Setting {
    variable: variable_of(name),
    number: numbers[name],
  })
}

// Whether these lines are right with nothing else: with any variables that `code` can be run on,
// each step keeps its bound, each `with` name is set rightly, and each output gets its own
// formula's fully reduced remainder.
pub spec fn Pruned.computes(self, source: Formulas, code: Routine) -> Bool {
  @outputs.map(output => output.name) == source.outputs.map(output => output.name)
    and @loops.map(repeat => repeat.count) == source.repeats.map(repeat => repeat.count)
    and @word_bits == code.word_bits
    and @piece_bits == code.piece_bits
    and are_valid(@steps, code.word_bits)
    and every whole: Run, run: Run {
      if are_twins(whole, code, run, @steps) {
        keeps_bounds(run, @steps)
          and go_round(run, source, @loops)
          and every at, output in source.outputs {
            is_answer(run, source, output.node, @outputs[at].number)
          }
      }
    }
}

// Whether `whole` is a run of `code`, and `run` is one of just `steps`, with the same variables.
pub spec fn are_twins(whole: Run, code: Routine, run: Run, steps: [Step]) -> Bool {
  whole.follows(code)
    and run.variables == whole.variables
    and run.piece_bits == whole.piece_bits
    and run.performs(steps)
}

pub spec fn are_valid(steps: [Step], word_bits: Int) -> Bool {
  every at, step in steps {
    step.most.value() < big.power(2, word_bits) and step.operation.can_run(at, word_bits)
  }
}

pub spec fn keeps_bounds(run: Run, steps: [Step]) -> Bool {
  every at, step in steps { 0 <= run.result(at) <= step.most.value() }
}

// Whether each needed step that has a position gives the same result there.
spec fn have_moved(whole: Run, run: Run, needed: [Bool], positions: [Size]) -> Bool {
  every at, position in positions {
    if at < needed.size and needed[at] { run.result(position) == whole.result(at) }
  }
}

pub fn prune(source: Formulas, lowered: Lowered) -> Pruned {
  claim if lowered.computes(source) { result.computes(source, lowered.code) }
  claim result.steps.size <= lowered.code.steps.size

  (code, needed) = (lowered.code, needed_steps(lowered))
  var steps = List<Step>(), positions = List<Size>(), headings = Map<Size, Text>()
  for at, step in code.steps {
    invariant positions.size == at and are_valid(steps, code.word_bits)
    invariant every i in 0..at {
      if needed[i] { positions[i] < steps.size }
    }

    invariant every whole: Run, run: Run {
      if are_twins(whole, code, run, steps) {
        keeps_bounds(run, steps) and have_moved(whole, run, needed, positions)
      }
    }

    // A section with no needed step loses its heading to the next.
    if lowered.headings.get(at) is some(title) { headings[steps.size] = title }
    position = steps.size
    if needed[at] {
      steps.push(Step { operation: renumber_operands(step.operation, positions), most: step.most })
    }

    positions.push(position)
  }

  var loops = List<Loop>()
  for at, repeat in lowered.loops {
    invariant loops.size == at and every i, done in loops { done.count == lowered.loops[i].count }
    invariant every whole: Run, run: Run {
      if lowered.computes(source) and are_twins(whole, code, run, steps) {
        go_round(run, source, loops)
      }
    }

    // A round can end where the steps do.
    (first, end) =
      (positions.get(repeat.first) else steps.size, positions.get(repeat.end) else steps.size)
    starts = renumber_all(repeat.starts, positions)
    nexts = renumber_all(repeat.nexts, positions)
    prove every whole: Run, run: Run {
      if lowered.computes(source) and are_twins(whole, code, run, steps) {
        are_settings(run, source, source.repeats[at].starts, starts)
          and are_settings(run, source, source.repeats[at].nexts, nexts)
      }
    } by {
      prove go_round(whole, source, lowered.loops)
      prove are_alike(whole, repeat.starts, run, starts)
      prove are_alike(whole, repeat.nexts, run, nexts)
      same_settings(source, source.repeats[at].starts, whole, repeat.starts, run, starts)
      same_settings(source, source.repeats[at].nexts, whole, repeat.nexts, run, nexts)
    }

    loops.push(Loop { count: repeat.count, first, end, starts, nexts })
  }

  var outputs = List<NamedOutput>()
  for at, output in source.outputs {
    invariant outputs.map(done => done.name) == source.outputs[..at].map(done => done.name)
    invariant outputs.size == at
    invariant every whole: Run, run: Run {
      if lowered.computes(source) and are_twins(whole, code, run, steps) {
        every i in 0..at {
          is_answer(run, source, source.outputs[i].node, outputs[i].number)
        }
      }
    }

    number = renumber_pieces(lowered.outputs[at], positions)
    prove every whole: Run, run: Run {
      if lowered.computes(source) and are_twins(whole, code, run, steps) {
        is_answer(run, source, output.node, number)
      }
    } by {
      prove every i in 0..number.pieces.size {
        number.value_at(run, i) == lowered.outputs[at].value_at(whole, i)
      }

      same_value(lowered.outputs[at], whole, number, run, number.pieces.size)
    }

    outputs.push(NamedOutput { name: output.name, number })
  }

  Pruned {
    word_bits: code.word_bits,
    piece_bits: code.piece_bits,
    variables: source.variables(),
    variable_limits: code.variable_limits,
    steps,
    loops,
    headings,
    outputs,
  }
}

// Returns, for each step, whether an output or a `with` name depends on it. Some don't, such as the
// masks in a chain of carries that only finds a quotient.
pub fn needed_steps(lowered: Lowered) -> List<Bool> {
  // Nothing that an output, a `with` name or a needed step reads is left out.
  claim result.size == lowered.code.steps.size
  claim are_marked(result, lowered.outputs)
  claim every repeat in lowered.loops {
    are_marked(result, repeat.starts) and are_marked(result, repeat.nexts)
  }

  claim every at, step in lowered.code.steps {
    if result[at] { has_operands_marked(result, step.operation) }
  }

  var needed = List.filled(lowered.code.steps.size, false)
  mark_numbers(edit needed, lowered.outputs)
  for at, repeat in lowered.loops {
    invariant every done in lowered.loops[..at] {
      are_marked(needed, done.starts) and are_marked(needed, done.nexts)
    }

    mark_numbers(edit needed, repeat.starts)
    mark_numbers(edit needed, repeat.nexts)
  }

  for at, step in reverse lowered.code.steps {
    invariant every i in at..needed.size {
      if needed[i] { has_operands_marked(needed, lowered.code.steps[i].operation) }
    }

    if needed[at] { mark(edit needed, step.operation.operands()) }
  }

  needed
}

spec fn are_marked(needed: [Bool], numbers: [Wide]) -> Bool {
  every number in numbers {
    every piece in number.pieces { is_marked(needed, piece) }
  }
}

spec fn is_marked(needed: [Bool], word: Word) -> Bool {
  if word is :step(at) { at < needed.size and needed[at] } else { true }
}

spec fn has_operands_marked(needed: [Bool], operation: Operation) -> Bool {
  match operation {
    :load(_, _) => true
    :add(a, b) | :subtract(a, b) | :multiply(a, b) => is_marked(needed, a) and is_marked(needed, b)
    :shift(a, _) | :mask(a, _) => is_marked(needed, a)
  }
}

fn mark_numbers(edit needed: [Bool], numbers: [Wide]) {
  claim are_marked(needed, numbers)
  claim every at in 0..needed.size { needed[at] or not (old needed)[at] }

  for number in numbers { mark(edit needed, number.pieces) }
}

fn mark(edit needed: [Bool], words: [Word]) {
  claim every word in words { is_marked(needed, word) }
  claim every at in 0..needed.size {
    needed[at] == ((old needed)[at] or words.any(word => word is :step(i) and i == at))
  }

  for word in words {
    if word is :step(at) { needed[at] = true }
  }
}

fn renumber_all(numbers: [Wide], positions: [Size]) -> List<Wide> {
  numbers.map(number => renumber_pieces(number, positions))
}

fn renumber_pieces(number: Wide, positions: [Size]) -> Wide {
  Wide { pieces: number.pieces.map(piece => renumber(piece, positions)) }
}

fn renumber_operands(operation: Operation, positions: [Size]) -> Operation {
  match operation {
    :load(variable, piece) => :load(variable, piece)
    :add(a, b) => :add(renumber(a, positions), renumber(b, positions))
    :subtract(a, b) => :subtract(renumber(a, positions), renumber(b, positions))
    :multiply(a, b) => :multiply(renumber(a, positions), renumber(b, positions))
    :shift(a, bits) => :shift(renumber(a, positions), bits)
    :mask(a, bits) => :mask(renumber(a, positions), bits)
  }
}

fn renumber(word: Word, positions: [Size]) -> Word {
  if word is :step(at) { :step(positions[at]) } else { word }
}
