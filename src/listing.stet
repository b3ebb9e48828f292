// Writes a routine out for people to read and copy.
import big { Nat }
import ./formulas { Formulas }
import ./lowering { Lowered }
import ./routine { Operation, Step, Word }

const code_width = 36

// What each printed step is called, by its position in the routine.
type Names = Map<Size, Text>

pub fn render(source: Formulas, lowered: Lowered) -> Text {
  (code, needed) = (lowered.code, lowered.needed_steps())
  var text = header(source, lowered), heading = ""
  var names = Names(), printed = List<Step>()
  for at, step in code.steps {
    if lowered.headings.get(at) is some(title) { heading = "\n# {title}\n" }
    if not needed[at] { continue }
    text.add(replace(edit heading, ""))

    // A maintainer's names can't begin with an underscore.
    names[at] = "_{printed.size}"
    text.add(line(names[at], expression(source, names, step.operation), step.most))
    printed.push(step)
  }

  for at, output in source.outputs {
    text.add("\n# Output {output.name}\n")
    for index, piece in lowered.outputs[at].pieces {
      text.add(line("{output.name}[{index}]", operand(names, piece), code.most(piece)))
    }
  }

  text + "\n" + summary(printed, code.word_bits)
}

fn header(source: Formulas, lowered: Lowered) -> Text {
  (word_bits, piece_bits) = (lowered.code.word_bits, lowered.code.piece_bits)
  var text = "# Modulus: 2^{source.modulus.bits} - {literal(source.modulus.gap)}\n"
  text.add("# Words: {word_bits} bits, unsigned\n")
  text.add("# Pieces: {piece_bits.with_noun("bit", "bits")}, lowest first\n")
  for input in source.inputs {
    text.add("# Input {input.name}: 0 to {literal(input.most)}\n")
  }

  text
}

fn summary(steps: [Step], word_bits: Int) -> Text {
  var widest = 0
  for step in steps { widest = max(widest, step.most.bit_length()) }

  counts = [
    steps.count(step => step.operation is :multiply(_, _)).with_noun("product", "products"),
    steps.count(step => step.operation is :add(_, _)).with_noun("sum", "sums"),
    steps.count(step => step.operation is :subtract(_, _)).with_noun("difference", "differences"),
    steps.count(step => step.operation is :shift(_, _)).with_noun("shift", "shifts"),
    steps.count(step => step.operation is :mask(_, _)).with_noun("mask", "masks"),
  ]

  "# {counts.join(", ")}\n# The fullest word uses {widest} of its {word_bits} bits.\n"
}

fn line(target: Str, value: Str, most: Nat) -> Text {
  statement = "{target} = {value}".pad_end(code_width)
  "{statement}  # <= {literal(most)} ({most.bit_length().with_noun("bit", "bits")})\n"
}

fn expression(source: Formulas, names: Names, operation: Operation) -> Text {
  match operation {
    :load(input, piece) => "{source.inputs[input].name}[{piece}]"
    :add(a, b) => "{operand(names, a)} + {operand(names, b)}"
    :subtract(a, b) => "{operand(names, a)} - {operand(names, b)}"
    :multiply(a, b) => "{operand(names, a)} * {operand(names, b)}"
    :shift(a, bits) => "{operand(names, a)} >> {bits}"
    :mask(a, bits) => "{operand(names, a)} & {literal(routine.all_ones(bits))}"
  }
}

fn operand(names: Names, word: Word) -> Text {
  match word {
    :constant(value) => literal(value)
    :step(at) => names[at]
  }
}

// Small numbers read best in decimal, and large ones in hex.
fn literal(value: Nat) -> Text {
  if value.bit_length() <= 10 { value.decimal() } else { "0x{value.to_radix(16)}" }
}
