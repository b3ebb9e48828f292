// Turns formulas into a routine.
import ./formulas { Formulas, Node, max_bits }
import ./modular
import ./modulus { Modulus }
import ./reduction
import ./routine { Overflow, Routine, Word }
import ./wide { Wide }

pub type WordBits = Int where 2 <= it <= max_bits
pub type PieceBits = Int where 1 <= it <= max_bits

// A routine, the pieces of each output, and a heading for the first step of each section.
pub data Lowered { code: Routine, outputs: List<Wide>, headings: Map<Size, Text> }

// Fails if the piece size can't work for these formulas.
pub fn lower(source: Formulas, word_bits: WordBits, piece_bits: PieceBits) -> Lowered
    fails Overflow {
  // A word has to have room for a full piece and a carry.
  if piece_bits >= word_bits { fail Overflow { bits: piece_bits + 1 } }

  var code = Routine(word_bits, piece_bits, source.inputs.map(input => input.most))
  var values = List<Wide>(), outputs = List<Wide>(), headings = Map<Size, Text>()
  uses = source.use_counts()
  for at, node in source.nodes {
    if source.titles.get(at) is some(title) { headings[code.steps.size] = title }
    var value = lower_node(edit code, source.modulus, node, values)

    // Otherwise each sum that it's in would be long too, and need a fold of its own.
    if uses[at] > 1 { reduction.fold(edit code, source.modulus, edit value) }
    values.push(value)
  }

  for output in source.outputs {
    headings[code.steps.size] = "Reduce {output.name} fully"
    outputs.push(reduction.reduce_fully(edit code, source.modulus, values[output.node]))
  }

  Lowered { code, outputs, headings }
}

// Uses the piece size that takes the fewest steps. Pieces below a quarter of a word aren't tried,
// since they only add products, and nor are those that are wider than the modulus.
pub fn lower_shortest(source: Formulas, word_bits: WordBits) -> Lowered {
  var best: Lowered? = none, fewest = Int.max_value()
  largest = min(word_bits - 1, source.modulus.bits)
  for piece_bits in reverse min(word_bits.ceil_div(4), largest)..=largest {
    lowered = lower(source, word_bits, piece_bits) catch Overflow(_) { continue }
    steps = lowered.length()
    if steps < fewest { (best, fewest) = (lowered, steps) }
  }

  best else panic("a piece of up to half a word always works")
}

fn lower_node(edit code: Routine, modulus: Modulus, node: Node, values: [Wide]) -> Wide
    fails Overflow {
  match node {
    :input(input) => Wide.load(edit code, input)
    :constant(number) => Wide.constant(code, modulus.remainder(number))
    :sum(a, b) => {
      var sum = copy values[a]
      sum.add(edit code, values[b])
      sum
    }
    :difference(a, b) => {
      var sum = modular.negate(edit code, modulus, values[b])
      sum.add(edit code, values[a])
      sum
    }
    :product(a, b) => modular.multiply(edit code, modulus, values[a], values[b])
    :power(base, exponent) => modular.power(edit code, modulus, values[base], exponent)
  }
}

// Returns, for each step, whether an output depends on it. Some don't, such as the masks in a chain
// of carries that only finds a quotient.
pub fn Lowered.needed_steps(self) -> List<Bool> {
  var needed = List.filled(@code.steps.size, false)
  for output in @outputs { mark(edit needed, output.pieces) }
  for at, step in reverse @code.steps {
    if needed[at] { mark(edit needed, step.operation.operands()) }
  }

  needed
}

fn Lowered.length(self) -> Int { @needed_steps().count(is_needed => is_needed) }

fn mark(edit needed: [Bool], words: [Word]) {
  for word in words {
    if word is :step(at) { needed[at] = true }
  }
}
