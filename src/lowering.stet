// Turns formulas into a routine.
import ./formulas { Formulas, Node }
import ./modular
import ./modulus { Modulus }
import ./reduction
import ./routine { Bits, Overflow, Routine, Word }
import ./wide { Wide }

// A routine, and the pieces of each output.
pub data Lowered { code: Routine, outputs: List<Wide> }

// Fails if the piece size can't work for these formulas.
pub fn lower(source: Formulas, word_bits: Bits, piece_bits: Bits) -> Lowered fails Overflow {
  // A word has to have room for a full piece and a carry.
  if piece_bits >= word_bits { fail Overflow { bits: piece_bits + 1 } }

  var code = Routine(word_bits, piece_bits, source.inputs.map(input => input.most))
  var values = List<Wide>(), outputs = List<Wide>()
  for node in source.nodes {
    value = lower_node(edit code, source.modulus, node, values)
    values.push(value)
  }

  for output in source.outputs {
    outputs.push(reduction.reduce_fully(edit code, source.modulus, values[output.node]))
  }

  Lowered { code, outputs }
}

fn lower_node(edit code: Routine, modulus: Modulus, node: Node, values: [Wide]) -> Wide
    fails Overflow {
  match node {
    :input(input) => Wide.load(edit code, input)
    :constant(number) => Wide.constant(code, modulus.remainder(number))
    :sum(a, b) => {
      var sum = copy values[a]
      sum.add(edit code, values[b])
      sum
    }
    :difference(a, b) => {
      var sum = modular.negate(edit code, modulus, values[b])
      sum.add(edit code, values[a])
      sum
    }
    :product(a, b) => modular.multiply(edit code, modulus, values[a], values[b])
    :power(base, exponent) => modular.power(edit code, modulus, values[base], exponent)
  }
}

// Returns, for each step, whether an output depends on it. Some don't, such as the masks in a chain
// of carries that only finds a quotient.
pub fn Lowered.needed_steps(self) -> List<Bool> {
  var needed = List.filled(@code.steps.size, false)
  for output in @outputs { mark(edit needed, output.pieces) }
  for at, step in reverse @code.steps {
    if needed[at] { mark(edit needed, step.operation.operands()) }
  }

  needed
}

fn mark(edit needed: [Bool], words: [Word]) {
  for word in words {
    if word is :step(at) { needed[at] = true }
  }
}
