import ./drawn_formulas { Line, Lines, ModulusBits, Small, SmallPiece, statements }
import ./helpers { carries, expect_works, listed, listing_for, nats }
import ./listing
import ./parser
import ./piece_sizes { lower_shortest, steps_run }
import ./pruning { prune }
import ./trials

// Which piece sizes work

test "well-known moduli work on common machines" {
  modulus = each(
    "2^127 - 1",
    "2^130 - 5",
    "2^255 - 19",
    "2^256 - 2^32 - 977",
    "2^256 - 2^224 + 2^192 + 2^96 - 1",
    "2^448 - 2^224 - 1",
  )

  (word_bits, piece_bits) = each((32, 13), (32, 16), (64, 26), (64, 32), (128, 51))
  text = "modulus {modulus} input x, y let t = x * y - x output r = t^2 + 3 * (t - y)"
  expect_works(text, word_bits, piece_bits)
}

test "every pair of inputs gives the right result, on a small machine" {
  source = parser.parse("modulus 29 input x, y <= 40 output r = (x - y) * (x + y) - y^3")
  piece_bits = each(1..=5)
  pruned = listed(source, 2 * piece_bits, piece_bits)
  for x in 0..=40 {
    for y in 0..=40 {
      expect trials.find_fault(source, pruned, nats([x, y])) is none
    }
  }
}

test "a piece of up to half a word always works" (
  lines: Lines,
  modulus_bits: ModulusBits,
  gap_seed: u32,
  most: u32,
  piece_bits: SmallPiece,
  spare_bits: Small,
) {
  gap = 1 + Int(gap_seed) % (1 << (modulus_bits - 2))
  text = "modulus 2^{modulus_bits} - {gap} input v0 <= {most} input v1\n{statements(lines)}"
  expect_works(text, 2 * piece_bits + spare_bits, piece_bits)
}

test "a repeat always works with a piece of up to half a word" (
  lines: Lines,
  back: [Small; 2],
  modulus_bits: ModulusBits,
  gap_seed: u32,
  most: u32,
  piece_bits: SmallPiece,
  spare_bits: Small,
) {
  gap = 1 + Int(gap_seed) % (1 << (modulus_bits - 2))
  round = statements(lines, [("next v0", back[0]), ("next v1", back[1])])
  source = parser.parse("""
    modulus 2^{modulus_bits} - {gap} input x <= {most} input y
    repeat 5 with v0 = x, v1 = x * y - 1 \{ {round} }
    output r = v0 - v1
    """)

  lowered = lower(source, 2 * piece_bits + spare_bits, piece_bits)
  trials.run_trials(source, prune(source, lowered), 8, 1)
}

test "a larger piece either works or is refused" (
  lines: Lines,
  modulus_bits: ModulusBits,
  piece_bits: SmallPiece,
  spare_bits: Small,
) {
  source = parser.parse("modulus 2^{modulus_bits} - 1 input v0, v1\n{statements(lines)}")
  word_bits = max(piece_bits + spare_bits, 2)
  lowered = lower(source, word_bits, piece_bits) catch Overflow(overflow) {
    expect overflow.bits > word_bits
    return
  }

  trials.run_trials(source, prune(source, lowered), 12, 1)
}

test "a repeat with a larger piece either works or is refused" (
  lines: Lines,
  back: [Small; 2],
  modulus_bits: ModulusBits,
  piece_bits: SmallPiece,
  spare_bits: Small,
) {
  round = statements(lines, [("next v0", back[0]), ("next v1", back[1])])
  source = parser.parse("""
    modulus 2^{modulus_bits} - 1 input x, y
    repeat 5 with v0 = x, v1 = y \{ {round} }
    output r = v0 - v1
    """)

  lowered = lower(source, max(piece_bits + spare_bits, 2), piece_bits) catch Overflow(_) { return }
  trials.run_trials(source, prune(source, lowered), 8, 1)
}

test "a piece of over half a word works for sums, and is refused for products" {
  expect_works("modulus 2^255 - 19 input x, y output r = x + y - 3 * x", 64, 51)

  source = parser.parse("modulus 2^255 - 19 input x, y output r = x * y")
  expect lower(source, 64, 33) fails Overflow { bits: 66 }
  expect lower(source, 64, 64) fails Overflow { bits: 65 }
}

test "a piece of over half a word works for a small negative factor" {
  expect_works("modulus 2^255 - 19 input x, y output r = -3 * x + y", 64, 51)
}

test "a piece of over half a word works for rounds of sums" {
  text = `modulus 2^255 - 19 input x repeat 99 with s = x { next s = 3 * s - x } output r = s`
  expect_works(text, 64, each(51, 60))
}

// Carries

// The steps before the first full reduction, which makes its carries whether or not a word is full.
fn Lowered.working_steps(self) -> List<routine.Step> {
  starts = @headings.filter_map((at, title) => if title.starts_with("Reduce") { at } else { none })
  copy @code.steps[..starts.min() else panic("there's an output")]
}

const roomy_bits = 8192

// A piece whose value is known takes no step, but it has to fit in a word too.
fn widest_known_piece(source: Formulas, piece_bits: Int) -> Int {
  var code = Routine(roomy_bits, piece_bits, source.inputs.map(input => input.most))
  var values = List<Wide>(), widest = 0
  for uses in source.use_counts() {
    value = lower_next(edit code, source, values)
    var folded = copy value
    reduction.fold(edit code, source.modulus, edit folded)
    for piece in value.pieces + folded.pieces {
      if piece is :constant(known) { widest = max(widest, known.bit_length()) }
    }

    values.push(if uses > 1 { folded } else { value })
  }

  widest
}

// With words to spare there must be no carry, and that routine shows how full a word would get.
// Then there must be none in a word of just that size either.
fn expect_no_needless_carry(text: Str, piece_bits: Int) {
  source = parser.parse(text)
  roomy = lower(source, roomy_bits, piece_bits).working_steps()
  expect carries(roomy) == 0

  var snug_bits = max(2 * piece_bits, widest_known_piece(source, piece_bits))
  for step in roomy { snug_bits = max(snug_bits, step.most.bit_length()) }
  expect carries(lower(source, snug_bits, piece_bits).working_steps()) == 0
}

test "nothing is carried if every value fits in a word without it" (
  lines: Lines,
  modulus_bits: ModulusBits,
  gap_seed: u32,
  most: u32,
  piece_bits: SmallPiece,
) {
  // Higher powers could fill even the roomy word.
  tame = lines.map(line => if line is :power(a, n) { Line.power(a, n % 3) } else { line })
  gap = 1 + Int(gap_seed) % (1 << (modulus_bits - 2))
  text = "modulus 2^{modulus_bits} - {gap} input v0 <= {most} input v1\n{statements(tame)}"
  expect_no_needless_carry(text, piece_bits)
}

test "each kind of formula can fill a word without a carry" {
  formula = each(
    "x - (y + y + y + y)",
    "-(y * 0x3ffffff + y + y)",
    "t + t + x",
    "t - x",
    "t * t",
    "(t + y) * (x - y)",
    "(x + y)^5",
  )

  modulus = each("2^127 - 1", "2^130 - 5", "2^256 - 2^224 + 2^192 + 2^96 - 1")
  expect_no_needless_carry("modulus {modulus} input x, y let t = x * y output r = {formula}", 26)
}

test "a piece whose value is known can be what fills a word" {
  expect_no_needless_carry("modulus 60 input x <= 1 output r = (x - x) * 4 * 3", 3)
}

test "a negation carries only if its own padding doesn't fit" {
  // 17 * x can be 255 in each piece, which is a multiple of the modulus and needs no padding.
  source = parser.parse("modulus 2^8 - 1 input x <= 255 output r = -(15 * x + x + x)")
  expect carries(lower(source, 8, 4).working_steps()) == 0

  padded = parser.parse("modulus 2^8 - 5 input x <= 255 output r = -(15 * x + x + x)")
  expect carries(lower(padded, 8, 4).working_steps()) == 2
}

// These cover the carries after the first, and those of the full reduction. A change that lowers a
// count is welcome, but one that raises it has added a carry that wasn't needed.
fn shifts_for(modulus: Str, word_bits: Int, piece_bits: Int, formula: Str) -> Int {
  source = parser.parse("modulus {modulus} input x, y let t = x * y output r = {formula}")
  carries(listed(source, word_bits, piece_bits).steps)
}

test shifts_for {
  "2^127 - 1", 64, 26, "x + y"                            => 10
  "2^127 - 1", 64, 26, "x - (y + y + y + y)"              => 10
  "2^127 - 1", 64, 26, "t + t + x"                        => 14
  "2^127 - 1", 64, 26, "(t + x) * (t - y)"                => 25
  "2^127 - 1", 64, 32, "x * y"                            => 23
  "2^127 - 1", 64, 32, "(x + y)^2"                        => 27
  "2^127 - 1", 64, 32, "x^5"                              => 63
  "2^255 - 19", 32, 13, "t * t - x"                       => 116
  "2^255 - 19", 32, 13, "(t + x) * (t - y)"               => 138
  "2^255 - 19", 128, 51, "x^5"                            => 24
  "2^256 - 2^224 + 2^192 + 2^96 - 1", 64, 28, "t * t - x" => 127
}

// What products and rounds cost

test "a small negative factor costs just what subtracting its product does" (
  factor: u16,
  extra_bits: ModulusBits,
  piece_bits: SmallPiece,
  spare_bits: SmallPiece,
) {
  negative = each("-{factor}", "(modulus - {factor})")
  (formula, subtraction) =
    each(("{negative} * t", "0 - {factor} * t"), ("t * {negative}", "0 - t * {factor}"))

  start = "modulus 2^{30 + extra_bits} - 5 input x, y let t = {each("x", "x + y", "x * y")}"
  word_bits = piece_bits + spare_bits
  expect listing_for("{start} output r = {formula}", word_bits, piece_bits)
    == listing_for("{start} output r = {subtraction}", word_bits, piece_bits)
}

test "a product is folded once, however it's used" {
  // Folding multiplies the two upper pieces by the gap, which is 3.
  formula = each("x * y + y * z", "(t + x) * (t + y)")
  source = parser.parse("modulus 2^12 - 3 input x, y, z let t = x * z output r = {formula}")
  steps = listed(source, 64, 4).steps
  folds = steps.count(step => {
    step.operation is :multiply(:step(from), :constant(_))
      and steps[from].operation is not :shift(_, _)
  })

  // The second formula also folds its own result.
  expect folds == if formula.contains("t") { 4 } else { 2 }
}

// The operations of the first repeat's round that are listed, apart from loads.
fn round_operations(source: Formulas, lowered: Lowered) -> List<routine.Step> {
  pruned = prune(source, lowered)
  round = pruned.loops[0]
  pruned.steps[round.first..round.end].filter(step => step.operation is not :load(_, _))
}

test "a Lucas-Lehmer round takes 56 operations" {
  source = parser.parse(`modulus 2^127 - 1 repeat 125 with s = 4 { next s = s^2 - 2 } output r = s`)
  expect round_operations(source, lower_shortest(source, 64)).size == 56
  expect round_operations(source, lower(source, 64, each(26, 27))).size == 56
}

test "a round that only swaps names takes no operations" {
  text = `modulus 251 input x repeat 9 with a = x * x, b = 1 { next a = b next b = a } output r = a`
  source = parser.parse(text)
  expect round_operations(source, lower(source, 16, each(1..=8))).is_empty()
}

test "a product from before a repeat is folded before it" {
  start = "modulus 2^12 - 3 input x let t = x * x"
  source = parser.parse(start + ` repeat 9 with s = x { next s = s + t } output r = s`)

  // The one product that's left wraps the top of the sum around.
  operations = round_operations(source, lower(source, 64, 5))
  expect operations.count(step => step.operation is :multiply(_, _)) == 1
}

test "no step of a round is used after it" {
  text = `modulus 251 input x repeat 9 with s = x { next s = s + x * x } output r = s + x * x`
  lowered = lower(parser.parse(text), 16, 4)
  round = lowered.loops[0]
  for step in lowered.code.steps[round.end..] {
    for word in step.operation.operands() {
      if word is :step(at) { expect at < round.first or at >= round.end }
    }
  }
}

// The limit on steps

test "a routine may have as many steps as its limit, and no more" (
  lines: Lines,
  modulus_bits: ModulusBits,
  piece_bits: SmallPiece,
  limit_seed: u16,
) {
  source = parser.parse("modulus 2^{modulus_bits} - 1 input v0, v1\n{statements(lines)}")
  whole = lower(source, 24, piece_bits)
  count = whole.code.steps.size
  expect listing.render(source, prune(source, lower(source, 24, piece_bits, count)))
    == listing.render(source, prune(source, whole))

  if count == 0 { return }
  limit = each(count - 1, Int(limit_seed) % count)
  expect lower(source, 24, piece_bits, limit) fails TooLong { .. }
}

test "the limit on steps counts a round once" {
  source = parser.parse(`modulus 251 input x repeat 10^9 with s = x { next s = s^2 } output r = s`)
  count = lower(source, 16, 4).code.steps.size
  expect count < 100 and steps_run(lower(source, 16, 4, count)) > 1_000_000_000
  expect lower(source, 16, 4, count - 1) fails TooLong { .. }
}
