// Runs a routine on actual numbers.
import big { Integer, Nat }
import ./routine { Operation, Routine, Word }

// The inputs of one run, the size of their pieces, and what each step gave. The steps are worked
// out exactly, so that one which leaves its bounds shows, and doesn't wrap.
pub data Run { piece_bits: Size, inputs: List<Nat>, results: List<Integer> }

pub fn execute(code: Routine, inputs: [Nat]) -> Run {
  var run = Run { piece_bits: code.piece_bits, inputs: copy inputs, results: [] }
  for step in code.steps {
    result = run.perform(step.operation)
    run.results.push(result)
  }

  run
}

pub fn Run.read(self, word: Word) -> Integer {
  match word {
    :constant(value) => value.to_integer()
    :step(at) => @results[at]
  }
}

// Puts a number back together from its pieces, which have the lowest first.
pub fn Run.assemble(self, pieces: [Word]) -> Integer {
  var total = Integer.from_int(0)
  for piece in reverse pieces { total = total.shl(@piece_bits).add(@read(piece)) }
  total
}

// Returns the position of the first step that went below zero, over its bound or out of a word.
pub fn Run.first_overflow(self, code: Routine) -> Size? {
  for at, step in code.steps {
    value = @results[at]
    if value.negative or value.magnitude.compare(step.most) > 0 { return at }
    if value.magnitude.bit_length() > code.word_bits { return at }
  }

  none
}

fn Run.perform(self, operation: Operation) -> Integer {
  match operation {
    :load(input, piece) =>
      @inputs[input].shr(piece * @piece_bits).low_bits(@piece_bits).to_integer()
    :add(a, b) => @read(a).add(@read(b))
    :subtract(a, b) => @read(a).sub(@read(b))
    :multiply(a, b) => @read(a).mul(@read(b))
    :shift(a, bits) => @read(a).shr(bits)
    :mask(a, bits) => @read(a).sub(@read(a).shr(bits).shl(bits))
  }
}
