// Writes a routine out for people to read and copy.
import big { Nat }
import ./formulas { Formulas }
import ./lowering { Lowered }
import ./pruning { Pruned }
import ./routine { Operation, Step, Word }

const code_width = 36

pub fn render(source: Formulas, lowered: Lowered) -> Text {
  claim before body(formulas, pruned) {
    identical(formulas, source)
      and if lowered.computes(source) { pruned.computes(source, lowered.code) } else { true }
  }

  claim before body(_, pruned) { pruned.steps.size <= 5_000_000 }

  pruned = pruning.prune(source, lowered)
  header(source, lowered)
    + body(source, pruned)
    + "\n"
    + summary(pruned.steps, lowered.code.word_bits)
}

fn body(source: Formulas, pruned: Pruned) -> Text {
  var text = ""
  for at, step in pruned.steps {
    if pruned.headings.get(at) is some(title) { text.add("\n# {title}\n") }
    text.add(line(operand(:step(at)), expression(source, step.operation), step.most))
  }

  for output in pruned.outputs {
    text.add("\n# Output {output.name}\n")
    for index, piece in output.number.pieces {
      most = match piece {
        :constant(value) => value
        :step(at) => pruned.steps[at].most
      }

      text.add(line("{output.name}[{index}]", operand(piece), most))
    }
  }

  text
}

fn header(source: Formulas, lowered: Lowered) -> Text {
  (word_bits, piece_bits) = (lowered.code.word_bits, lowered.code.piece_bits)
  var text = "# Modulus: 2^{source.modulus.bits} - {literal(source.modulus.gap)}\n"
  text.add("# Words: {word_bits} bits, unsigned\n")
  text.add("# Pieces: {piece_bits.with_noun("bit", "bits")}, lowest first\n")
  for input in source.inputs {
    text.add("# Input {input.name}: 0 to {literal(input.most)}\n")
  }

  text
}

fn summary(steps: [Step], word_bits: Int) -> Text {
  var widest = 0
  for step in steps { widest = max(widest, step.most.bit_length()) }

  counts = [
    steps.count(step => step.operation is :multiply(_, _)).with_noun("product", "products"),
    steps.count(step => step.operation is :add(_, _)).with_noun("sum", "sums"),
    steps.count(step => step.operation is :subtract(_, _)).with_noun("difference", "differences"),
    steps.count(step => step.operation is :shift(_, _)).with_noun("shift", "shifts"),
    steps.count(step => step.operation is :mask(_, _)).with_noun("mask", "masks"),
  ]

  "# {counts.join(", ")}\n# The fullest word uses {widest} of its {word_bits} bits.\n"
}

fn line(target: Str, value: Str, most: Nat) -> Text {
  statement = "{target} = {value}".pad_end(code_width)
  "{statement}  # <= {literal(most)} ({most.bit_length().with_noun("bit", "bits")})\n"
}

fn expression(source: Formulas, operation: Operation) -> Text {
  match operation {
    :load(input, piece) => "{source.inputs[input].name}[{piece}]"
    :add(a, b) => "{operand(a)} + {operand(b)}"
    :subtract(a, b) => "{operand(a)} - {operand(b)}"
    :multiply(a, b) => "{operand(a)} * {operand(b)}"
    :shift(a, bits) => "{operand(a)} >> {bits}"
    :mask(a, bits) => "{operand(a)} & {literal(routine.all_ones(bits))}"
  }
}

fn operand(word: Word) -> Text {
  match word {
    :constant(value) => literal(value)
    :step(at) => "_{at}"  // A maintainer's names can't begin with an underscore.
  }
}

// Small numbers read best in decimal, and large ones in hex.
fn literal(value: Nat) -> Text {
  if value.bit_length() <= 10 { value.decimal() } else { "0x{value.to_radix(16)}" }
}
