// Runs a routine on actual numbers.
import big { Integer, Nat, power }
import ./routine { Operation, Routine, Step, Word }
import ./wide { Wide }

// The variables of one run, the size of their pieces, and what each step gave. The steps are worked
// out exactly, so that one which leaves its bounds shows, and doesn't wrap. A run has one round of
// each repeat.
pub data Run { piece_bits: Size, variables: List<Nat>, results: List<Integer> }

// Whether this is a run of `code`, on variables that are within their ranges. The claims about a
// routine are about every such run.
pub spec fn Run.follows(self, code: Routine) -> Bool {
  @is_within(code.variable_limits) and @piece_bits == code.piece_bits and @performs(code.steps)
}

pub spec fn Run.is_within(self, limits: [Nat]) -> Bool {
  every at, limit in limits { @variable(at) <= limit.value() }
}

pub spec fn Run.performs(self, steps: [Step]) -> Bool {
  every at, step in steps { @result(at) == @outcome(step.operation) }
}

// Whether each result so far is its step's outcome, and would be with more variables too.
pub spec fn Run.has_begun(self, steps: [Step]) -> Bool {
  @results.size <= steps.size and every at in 0..@results.size {
    @result(at) == @outcome(steps[at].operation)
      and steps[at].operation.is_ready(at, @variables.size)
  }
}

// What an operation means. Nothing wraps here, so an overflow would be a value outside the word.
pub spec fn Run.outcome(self, operation: Operation) -> Int {
  match operation {
    :load(variable, piece) =>
      @variable(variable) / power(2, piece * @piece_bits) % power(2, @piece_bits)
    :add(a, b) => @value(a) + @value(b)
    :subtract(a, b) => @value(a) - @value(b)
    :multiply(a, b) => @value(a) * @value(b)
    :shift(a, bits) => @value(a).floor_div(power(2, bits))
    :mask(a, bits) => @value(a).floor_mod(power(2, bits))
  }
}

pub spec fn Run.value(self, word: Word) -> Int {
  match word {
    :constant(value) => value.value()
    :step(at) => @result(at)
  }
}

// The unit that a number's piece counts.
pub spec fn Run.weight(self, at: Int) -> Int { power(2, at * @piece_bits) }

pub spec fn Run.variable(self, at: Int) -> Int {
  if 0 <= at < @variables.size { @variables[at].value() } else { 0 }
}

pub spec fn Run.result(self, at: Int) -> Int {
  if 0 <= at < @results.size { @results[at].value() } else { 0 }
}

// Performs each step once, with every variable given in advance. Only proofs and tests call this.
// The command runs a routine by `rounds.run_listing`.
pub fn run_straight(code: Routine, variables: [Nat]) -> Run {
  // So there's a run for any variables in range, and the claims about runs aren't empty.
  claim result.variables == variables
  claim if result.is_within(code.variable_limits) { result.follows(code) }

  var run = Run { piece_bits: code.piece_bits, variables: copy variables, results: [] }
  run.advance(code.steps, code.steps.size)
  run
}

// Performs the steps that follow those that are done, up to `end`.
pub fn Run.advance(edit self, steps: [Step], end: Size) {
  require @results.size <= end
  proved require @has_begun(steps)
  claim @has_begun(steps) and @results.size == end and (old @results).is_prefix_of(@results)
  claim @variables == old @variables and @piece_bits == old @piece_bits

  for at in @results.size..end {
    invariant @results.size == at and @has_begun(steps) and (old @results).is_prefix_of(@results)

    value = @perform(steps[at].operation)
    @results.push(value)
  }
}

pub fn Run.read(self, word: Word) -> Integer {
  claim result.value() == @value(word)

  match word {
    :constant(value) => value.to_integer()
    :step(at) => @results[at]
  }
}

// Puts a number back together from its pieces, which have the lowest first.
pub fn Run.assemble(self, pieces: [Word]) -> Integer {
  claim result.value() == Wide { pieces }.value(self)

  var total = Integer.from_int(0)
  spec number = Wide { pieces }
  for at, piece in reverse pieces {
    invariant number.value_below(self, at) + total.value() * @weight(at) == number.value(self)

    proof big.exponents_add(2, at * @piece_bits, @piece_bits)
    total = total.shl(@piece_bits).add(@read(piece))
  }

  total
}

// Whether any piece is over the piece size.
pub fn Run.has_carry(self, number: Wide) -> Bool {
  number.pieces.any(piece => @read(piece).magnitude.bit_length() > @piece_bits)
}

// Returns the position of the first step from `start` on that went below zero, over its bound or
// out of a word.
pub fn Run.first_overflow(self, steps: [Step], word_bits: Size, start: Size = 0) -> Size? {
  claim if result is none {
    every at in start..@results.size {
      at < steps.size
        and 0 <= @result(at) <= steps[at].most.value()
        and @result(at) < power(2, word_bits)
    }
  }

  for at in start..@results.size {
    (value, step) = (@results[at], steps[at])
    if value.negative or value.magnitude.compare(step.most) > 0 { return at }
    if value.magnitude.bit_length() > word_bits { return at }
  }

  none
}

fn Run.perform(self, operation: Operation) -> Integer {
  claim result.value() == @outcome(operation)
  claim operation.is_ready(@results.size, @variables.size)

  match operation {
    :load(variable, piece) =>
      @variables[variable].shr(piece * @piece_bits).low_bits(@piece_bits).to_integer()
    :add(a, b) => @read(a).add(@read(b))
    :subtract(a, b) => @read(a).sub(@read(b))
    :multiply(a, b) => @read(a).mul(@read(b))
    :shift(a, bits) => @read(a).shr(bits)
    :mask(a, bits) => @read(a).sub(@read(a).shr(bits).shl(bits))
  }
}
