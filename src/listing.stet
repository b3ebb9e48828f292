// Writes a routine out for people to read and copy.
import big { Nat }
import ./formulas { Formulas }
import ./modulus { Modulus }
import ./pruning { Pruned, Setting }
import ./reduction
import ./routine { Operation, Step, Word }

const code_width = 36

pub fn render(source: Formulas, pruned: Pruned) -> Text {
  header(source, pruned) + body(source, pruned) + "\n" + summary(pruned.steps, pruned.word_bits)
}

fn body(source: Formulas, pruned: Pruned) -> Text {
  var text = "", done = 0
  for block in pruned.blocks() {
    if block.count is some(count) { text.add("\nrepeat {count} \{\n") }
    add_steps(edit text, pruned, done, block.end)
    for setting in block.settings { add_setting(edit text, pruned, source.modulus, setting) }
    if block.count is not none { text.add("}\n") }
    done = block.end
  }

  for output in pruned.outputs {
    text.add("\n# Output {output.name}\n")
    for index, piece in output.number.pieces {
      most = match piece {
        :constant(value) => value
        :step(at) => pruned.steps[at].most
      }

      text.add(line("{output.name}[{index}]", operand(piece), most))
    }
  }

  text
}

fn add_steps(edit text: Text, pruned: Pruned, start: Size, end: Size) {
  for at in start..end {
    step = pruned.steps[at]
    if pruned.headings.get(at) is some(title) { text.add("\n# {title}\n") }
    text.add(
      line(operand(:step(at)), expression(pruned.variables.names, step.operation), step.most)
    )
  }
}

// These lines read only steps and constants, so setting one name can't change what another gets.
fn add_setting(edit text: Text, pruned: Pruned, modulus: Modulus, setting: Setting) {
  name = pruned.variables.names[setting.variable]
  text.add("\n# Set {name}\n")
  for index, piece in setting.number.pieces {
    most = reduction.loose_bound(modulus, pruned.piece_bits, index)
    text.add(line("{name}[{index}]", operand(piece), most))
  }
}

fn header(source: Formulas, pruned: Pruned) -> Text {
  (word_bits, piece_bits) = (pruned.word_bits, pruned.piece_bits)
  var text = "# Modulus: 2^{source.modulus.bits} - {literal(source.modulus.gap)}\n"
  text.add("# Words: {word_bits} bits, unsigned\n")
  text.add("# Pieces: {piece_bits.with_noun("bit", "bits")}, lowest first\n")
  for input in source.inputs {
    text.add("# Input {input.name}: 0 to {literal(input.most)}\n")
  }

  text
}

fn summary(steps: [Step], word_bits: Int) -> Text {
  var widest = 0
  for step in steps { widest = max(widest, step.most.bit_length()) }

  counts = [
    steps.count(step => step.operation is :multiply(_, _)).with_noun("product", "products"),
    steps.count(step => step.operation is :add(_, _)).with_noun("sum", "sums"),
    steps.count(step => step.operation is :subtract(_, _)).with_noun("difference", "differences"),
    steps.count(step => step.operation is :shift(_, _)).with_noun("shift", "shifts"),
    steps.count(step => step.operation is :mask(_, _)).with_noun("mask", "masks"),
  ]

  "# {counts.join(", ")}\n# The fullest word uses {widest} of its {word_bits} bits.\n"
}

fn line(target: Str, value: Str, most: Nat) -> Text {
  statement = "{target} = {value}".pad_end(code_width)
  "{statement}  # <= {literal(most)} ({most.bit_length().with_noun("bit", "bits")})\n"
}

fn expression(names: [Text], operation: Operation) -> Text {
  match operation {
    :load(variable, piece) => "{names[variable]}[{piece}]"
    :add(a, b) => "{operand(a)} + {operand(b)}"
    :subtract(a, b) => "{operand(a)} - {operand(b)}"
    :multiply(a, b) => "{operand(a)} * {operand(b)}"
    :shift(a, bits) => "{operand(a)} >> {bits}"
    :mask(a, bits) => "{operand(a)} & {literal(routine.all_ones(bits))}"
  }
}

fn operand(word: Word) -> Text {
  match word {
    :constant(value) => literal(value)
    :step(at) => "_{at}"  // A maintainer's names can't begin with an underscore.
  }
}

// Small numbers read best in decimal, and large ones in hex.
fn literal(value: Nat) -> Text {
  if value.bit_length() <= 10 { value.decimal() } else { "0x{value.to_radix(16)}" }
}
