// Straight-line word operations, each with the largest value that it could give. This module is the
// only way to add a step, and it refuses any whose bound doesn't fit in a word, or that would make
// the routine too long.
import big { Nat, power }
import ./machine { Run }
import ./modulus { power_of_two }

// An operand: a constant, or the result of the step at a position.
pub type Word = constant(Nat) | step(Size)

pub type Operation =
  | load(variable: Size, piece: Size)
  | add(Word, Word)
  | subtract(Word, Word)
  | multiply(Word, Word)
  | shift(Word, bits: Size)  // Drops the lowest bits.
  | mask(Word, bits: Size)   // Keeps the lowest bits.

pub data Step { operation: Operation, most: Nat }

// A step could have needed this many bits, which is more than a word has.
pub data Overflow { bits: Int }

// A routine that was already at its limit needed another step. Only this module can say so.
pub type TooLong { pub readonly limit: StepLimit }

pub type Bits = Size where it >= 1

// Without a limit on a routine's length, a slip such as x^2^2^20 would use up all memory.
pub const max_steps = 5_000_000

// Tests use a lower limit, which is quicker to reach.
pub type StepLimit = Size where it <= max_steps

pub type Routine {
  pub readonly word_bits: Bits,
  pub readonly piece_bits: Bits,
  pub readonly variable_limits: List<Nat>,  // The largest value of each
  pub readonly step_limit: StepLimit,
  pub readonly steps: List<Step> = [],
  positions: Map<Operation, Size> = Map(),  // Lets an operation that's asked for twice be shared.
}
  // No word is ever below zero or above its bound, for any variables within their ranges.
  claim every run: Run {
    if run.is_within(@variable_limits) and run.piece_bits == @piece_bits and run.performs(@steps) {
      every at, step in @steps { 0 <= run.result(at) <= step.most.value() }
    }
  }

  // No routine is ever longer than its limit, even while it's being built.
  claim @steps.size <= @step_limit
  // Every bound fits in a word.
  claim every step in @steps { step.most.value() < power(2, @word_bits) }
  // A step only reads earlier steps, and constants that fit in a word. A shift or a mask is by
  // fewer bits than a word has, so that a machine can do it as it's written.
  claim every at, step in @steps { step.operation.can_run(at, @word_bits) }
  // No bound is looser than its operands' bounds make it.
  claim every step in @steps {
    step.most.value() <= step.operation.bound_in(@steps, @piece_bits)
  }
  claim every operation, at in @positions { at < @steps.size and @steps[at].operation == operation }

pub fn Routine.new(
  word_bits: Bits,
  piece_bits: Bits,
  take variable_limits: List<Nat>,
  step_limit: StepLimit = max_steps,
) -> Routine {
  Routine { word_bits, piece_bits, variable_limits, step_limit }
}

pub fn zero() -> Word { :constant(Nat.zero()) }

pub fn Word.is_zero(self) -> Bool { self is :constant(value) and value.is_zero() }

fn Word.is_one(self) -> Bool { self is :constant(value) and value.to_u64() == 1 }

pub fn Operation.operands(self) -> List<Word> {
  match self {
    :load(_, _) => []
    :add(a, b) | :subtract(a, b) | :multiply(a, b) => [a, b]
    :shift(a, _) | :mask(a, _) => [a]
  }
}

// Whether all that this reads is set, after `done` steps and with `variable_count` variables.
pub fn Operation.is_ready(self, done: Size, variable_count: Size) -> Bool {
  match self {
    :load(variable, _) => variable < variable_count
    :add(a, b) | :subtract(a, b) | :multiply(a, b) => a.is_set(done) and b.is_set(done)
    :shift(a, _) | :mask(a, _) => a.is_set(done)
  }
}

pub fn Word.is_set(self, done: Size) -> Bool {
  if self is :step(at) { at < done } else { true }
}

pub spec fn Operation.can_run(self, position: Int, word_bits: Int) -> Bool {
  match self {
    :load(_, _) => true
    :add(a, b) | :subtract(a, b) | :multiply(a, b) =>
      a.is_readable(position, word_bits) and b.is_readable(position, word_bits)
    :shift(a, bits) | :mask(a, bits) => a.is_readable(position, word_bits) and bits < word_bits
  }
}

pub spec fn Word.is_readable(self, position: Int, word_bits: Int) -> Bool {
  match self {
    :constant(value) => value.value() < power(2, word_bits)
    :step(at) => at < position
  }
}

// Every step fits in a word, so only a constant might not.
pub spec fn Word.fits(self, word_bits: Int) -> Bool {
  if self is :constant(value) { value.value() < power(2, word_bits) } else { true }
}

// Whether a piece is at most half a word, so that the product of two fits.
pub spec fn Routine.has_small_pieces(self) -> Bool { 2 * @piece_bits <= @word_bits }

pub spec fn Routine.bound_of(self, word: Word) -> Int { word.bound_in(@steps) }

// Whether `word` has a bound of at most `limit`, which it keeps as steps are added.
pub spec fn Routine.is_at_most(self, word: Word, limit: Int) -> Bool {
  @has(word) and @bound_of(word) <= limit
}

pub spec fn Routine.has(self, word: Word) -> Bool {
  if word is :step(at) { at < @steps.size } else { true }
}

pub spec fn Word.bound_in(self, steps: [Step]) -> Int {
  match self {
    :constant(value) => value.value()
    :step(at) => if at < steps.size { steps[at].most.value() } else { 0 }
  }
}

pub spec fn Operation.bound_in(self, steps: [Step], piece_bits: Int) -> Int {
  match self {
    :load(_, _) => power(2, piece_bits) - 1
    :add(a, b) => a.bound_in(steps) + b.bound_in(steps)
    :subtract(a, _) => a.bound_in(steps)
    :multiply(a, b) => a.bound_in(steps) * b.bound_in(steps)
    :shift(a, bits) => a.bound_in(steps) / power(2, bits)
    :mask(a, bits) => min(a.bound_in(steps), power(2, bits) - 1)
  }
}

// Returns the largest value that `word` could hold.
pub fn Routine.most(self, word: Word) -> Nat {
  claim result.value() == @bound_of(word) and @has(word)
  claim every run: Run {
    if run.follows(self) { 0 <= run.value(word) <= result.value() }
  }

  match word {
    :constant(value) => value
    :step(at) => @steps[at].most
  }
}

pub fn Routine.fits(self, value: Nat) -> Bool {
  claim result == (value.value() < power(2, @word_bits))

  value.bit_length() <= @word_bits
}

pub fn Routine.can_add(self, a: Word, b: Word) -> Bool { @fits(@most(a).add(@most(b))) }

pub fn Routine.load(edit self, variable: Size, piece: Size) -> Word fails Overflow | TooLong {
  claim if @has_small_pieces() { fails TooLong or (succeeds and result.fits(@word_bits)) }
  claim every run: Run {
    if succeeds and run.follows(self) {
      run.follows(old self) and run.value(result) == run.outcome(:load(variable, piece))
    }
  }

  proof big.power_of_two_is_monotonic(min(@piece_bits, @word_bits), @word_bits)
  @emit(:load(variable, piece))
}

pub fn Routine.add(edit self, a: Word, b: Word) -> Word fails Overflow | TooLong {
  claim (old @steps).is_prefix_of(@steps)
  claim if succeeds and (old self).has(a) and (old self).has(b) { @has(result) }
  claim if (old self).bound_of(a) + (old self).bound_of(b) < power(2, @word_bits) {
    fails TooLong
      or (succeeds
        and result.fits(@word_bits)
        and @bound_of(result) <= (old self).bound_of(a) + (old self).bound_of(b))
  }

  claim every run: Run {
    if succeeds and run.follows(self) {
      run.follows(old self) and run.value(result) == run.value(a) + run.value(b)
    }
  }

  if a.is_zero() { return b }
  if b.is_zero() { return a }
  @emit(if comes_first(a, b) { :add(a, b) } else { :add(b, a) })
}

// Subtracts `word` from its own bound plus `padding`. That's the only subtraction, since it can't
// go below zero.
pub fn Routine.complement(edit self, word: Word, padding: Nat) -> Word fails Overflow | TooLong {
  claim if (old self).bound_of(word) + padding.value() < power(2, @word_bits) {
    fails TooLong or (succeeds and result.fits(@word_bits))
  }

  claim (old @steps).is_prefix_of(@steps)
  claim every run: Run {
    if succeeds and run.follows(self) {
      run.follows(old self)
        and run.value(result) == (old self).bound_of(word) + padding.value() - run.value(word)
    }
  }

  if word is :constant(_) { return :constant(padding) }
  @emit(:subtract(:constant(@most(word).add(padding)), word))
}

pub fn Routine.multiply(edit self, a: Word, b: Word) -> Word fails Overflow | TooLong {
  claim (old @steps).is_prefix_of(@steps)
  claim if (old self).bound_of(a) * (old self).bound_of(b) < power(2, @word_bits) {
    fails TooLong or (succeeds and result.fits(@word_bits))
  }

  claim every run: Run {
    if succeeds and run.follows(self) {
      run.follows(old self) and run.value(result) == run.value(a) * run.value(b)
    }
  }

  if a.is_one() { return b }
  if b.is_one() { return a }
  @emit(if comes_first(a, b) { :multiply(a, b) } else { :multiply(b, a) })
}

pub fn Routine.shift(edit self, word: Word, bits: Size) -> Word fails Overflow | TooLong {
  claim (old @steps).is_prefix_of(@steps)
  claim if word.fits(@word_bits) {
    fails TooLong
      or (succeeds
        and result.fits(@word_bits)
        and @is_at_most(result, (old self).bound_of(word) / power(2, bits)))
  }

  claim every run: Run {
    if succeeds and run.follows(self) {
      run.follows(old self) and run.value(result) == run.value(word).floor_div(power(2, bits))
    }
  }

  @emit(:shift(word, bits))
}

pub fn Routine.mask(edit self, word: Word, bits: Size) -> Word fails Overflow | TooLong {
  claim (old @steps).is_prefix_of(@steps)
  claim if word.fits(@word_bits) {
    fails TooLong
      or (succeeds and result.fits(@word_bits) and @is_at_most(result, power(2, bits) - 1))
  }

  claim every run: Run {
    if succeeds and run.follows(self) {
      run.follows(old self) and run.value(result) == run.value(word).floor_mod(power(2, bits))
    }
  }

  if @most(word).bit_length() <= bits { return word }
  proof big.power_of_two_is_monotonic(bits, @most(word).bit_length() - 1)
  @emit(:mask(word, bits))
}

// Keeps later steps from sharing those from `start` on, as they mustn't once a round has ended.
pub fn Routine.stop_sharing(edit self, start: Size) {
  claim @steps == old @steps

  for step in @steps[start..] { _ = @positions.swap_remove(step.operation) }
}

// Gives a * b and b * a the same spelling, so that they share a step.
fn comes_first(a: Word, b: Word) -> Bool {
  b is :constant(_) or (a is :step(first) and b is :step(second) and first <= second)
}

fn Routine.emit(edit self, take operation: Operation) -> Word fails Overflow | TooLong {
  proved require @cannot_underflow(operation), @has_bits_to_drop(operation)
  claim (old @steps).is_prefix_of(@steps)
  claim if fails TooLong { (old @steps).size == @step_limit }
  claim if succeeds { @has(result) }
  claim if (old operation).bound_in(old @steps, @piece_bits) < power(2, @word_bits) {
    fails TooLong
      or (succeeds and @is_at_most(result, (old operation).bound_in(old @steps, @piece_bits)))
  }

  claim every run: Run {
    if succeeds and run.follows(self) {
      run.follows(old self) and run.value(result) == run.outcome(old operation)
    }
  }

  most = @bound(operation)
  if not @fits(most) { fail Overflow { bits: most.bit_length() } }
  if most.is_zero() or is_constant(operation) { return :constant(most) }
  if @positions.get(operation) is some(at) { return :step(at) }
  if @steps.size == @step_limit { fail TooLong { limit: @step_limit } }

  @positions[operation] = @steps.size
  @steps.push(Step { operation, most })
  :step(@steps.size - 1)
}

spec fn Routine.cannot_underflow(self, operation: Operation) -> Bool {
  if operation is :subtract(a, b) {
    a is :constant(from)
      and b is :step(at)
      and at < @steps.size
      and @steps[at].most.value() <= from.value()
  } else {
    true
  }
}

spec fn Routine.has_bits_to_drop(self, operation: Operation) -> Bool {
  if operation is :mask(a, bits) { @bound_of(a) >= power(2, bits) } else { true }
}

fn is_constant(operation: Operation) -> Bool {
  operation is not :load(_, _) and operation.operands().all(word => word is :constant(_))
}

// Returns the largest value that `operation` could give. On constants, that's its exact value.
fn Routine.bound(self, operation: Operation) -> Nat {
  proved require @cannot_underflow(operation), @has_bits_to_drop(operation)
  claim result.value() <= operation.bound_in(@steps, @piece_bits)
  claim if @fits(result) and result.value() > 0 and not is_constant(operation) {
    operation.can_run(@steps.size, @word_bits)
  }

  claim every run: Run {
    if run.follows(self) { 0 <= run.outcome(operation) <= result.value() }
  }

  claim every run: Run {
    if is_constant(operation) { run.outcome(operation) == result.value() }
  }

  prove every bits: Size {
    if bits >= @word_bits { power(2, bits) >= power(2, @word_bits) }
  }

  match operation {
    :load(variable, piece) =>
      masked_bound(@variable_limits[variable].shr(piece * @piece_bits), @piece_bits)
    :add(a, b) => @most(a).add(@most(b))
    :subtract(a, _) => @most(a)
    :multiply(a, b) => @most(a).mul(@most(b))
    :shift(a, bits) => @most(a).shr(bits)
    :mask(:constant(a), bits) => a.low_bits(bits)
    :mask(a, bits) => masked_bound(@most(a), bits)
  }
}

fn masked_bound(most: Nat, bits: Size) -> Nat {
  claim result.value() == min(most.value(), power(2, bits) - 1)

  if most.bit_length() <= bits { most } else { all_ones(bits) }
}

pub fn all_ones(bits: Size) -> Nat {
  claim result.value() == power(2, bits) - 1

  power_of_two(bits).checked_sub(Nat.from_u64(1)) else panic("a power of two is at least 1")
}
