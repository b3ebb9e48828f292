// What `/` gives, and when it's refused.
import big { Nat }
import ./drawn_formulas { SmallPiece }
import ./helpers { listing_for, nats, outputs_of, problem_with, value_of }
import ./parser { parse }

// Quotients

test "a division binds as a product does" {
  expect value_of("12 / 4") == "3"
  expect value_of("x / 2") == "129"
  expect value_of("y / 2 * 3") == "15"
  expect value_of("y * 6 / 3 / 2") == "10"
  expect value_of("8 * x / 2^3") == "7"
  expect value_of("x + y / 5") == "9"
  expect value_of("y / -2") == "246"
  expect value_of("y / -2^2 * 2") == "246"
  expect value_of("x / (1 / 2)") == "14"
  expect value_of("(1 / 2)^3 * 8") == "1"
}

test "a quotient is the one number that gives what was divided, and is refused if there isn't one" {
  modulus = each(7, 12, 15)
  for a in 0..modulus {
    for b in -modulus..=2 * modulus {
      answers = List.filled_by(modulus, n => n).filter(n => (n * b - a) % modulus == 0)
      text = "modulus {modulus} input x output r = x / {b}"
      if answers is [answer] {
        expect outputs_of(text, [a]) == "{answer}"
      } else {
        expect problem_with(text).starts_with("1:") and problem_with(text).contains("can't divide")
      }
    }
  }
}

test "a constant is divided as an input is" (a: i32, b: i32) {
  if b % 251 == 0 { return }
  expect value_of("{a} / {b}") == value_of("(x - x + {a}) / {b}")
  expect value_of("{a} / {b} * {b}") == "{Int(a).floor_mod(251)}"
}

test "a whole quotient is exact, whatever the modulus" {
  parsed = parse("""
    let n = -16 / -2
    modulus (2^(n + 1) - 4) / 2
    input x < 3 * modulus / 2
    repeat modulus / 127 with s = x \{ next s = s^(12 / 4) }
    output a = s
    output b = 12 / -4
    output c = 5 * modulus / modulus
    output d = 0 / 2
    """)

  expect parsed.inputs[0].most == Nat.from_u64(380)
  expect parsed.evaluate(nats([2])).map(value => "{value}") == ["4", "251", "5", "0"]
}

test "a fraction can come before the modulus, and can be divided by later" {
  text = "let a = 1 / 2 let b = a / 3 modulus 251 output r = 1 / b + 1 / a + 6 * b"
  expect outputs_of(text) == "9"
}

test "a large constant can be divided, and can divide" {
  expect value_of("3^2^40 / 3") == value_of("3^(2^40 - 1)")
  expect value_of("x / 3^2^40") == value_of("x * 3^(2^40 * 249)")
}

test "a division gives the listing of a product with the reciprocal written out" (
  divisor: i32,
  piece_bits: SmallPiece,
  spare_bits: SmallPiece,
) {
  // The modulus is a prime that's above any divisor, so Fermat's little theorem gives reciprocals.
  if divisor == 0 { return }
  start = "modulus 2^61 - 1 input x, y let t = {each("x", "x + y", "x * y")}"
  reciprocal = outputs_of("modulus 2^61 - 1 output r = ({divisor})^(modulus - 2)")
  word_bits = piece_bits + spare_bits
  expect listing_for("{start} output r = t / {divisor} + t", word_bits, piece_bits)
    == listing_for("{start} output r = t * {reciprocal} + t", word_bits, piece_bits)
}

// Refusals

test "a fraction is refused where an exact value is needed" {
  (before, after, purpose) = each(
    ("modulus", "", "the modulus"),
    ("modulus 7 input x <", "", "an input's limit"),
    ("modulus 7 input x output r = x^(", ")", "an exponent"),
    ("modulus 7 repeat", " with", "a count"),
  )

  fraction = "has a fraction in it, so it can't be used for {purpose}"
  for (constant, problem) in [
    ("15 / 2", "2:6: this quotient {fraction}"),
    ("7 / 2 * 4", "2:5: this quotient {fraction}"),
    ("1 + half^2", "2:5: half {fraction}"),
    ("7 / half", "2:5: half {fraction}"),
    ("big / 2", "2:1: big is too large for {purpose}"),
    ("2 / big", "2:5: big is too large for {purpose}"),
  ] {
    expect problem_with("let half = 1 / 2 let big = 2^2^40 {before}\n{constant}{after}") == problem
  }
}

test "a divisor is a constant" {
  start = "modulus 7 input x\n"
  expect problem_with(start + "let a = 1 / (x - x + 1)")
    == "2:13: a divisor can't depend on an input"

  for rest in [
    `repeat 1 with s = 2 { next s = x / s }`,
    `repeat 0 with s = 2 { next s = 2 } let a = x / s`,
  ] {
    expect problem_with(start + rest).ends_with("a divisor can't depend on an input or a with name")
  }
}

test "a division that can't be done is reported at its divisor, even if it isn't used" {
  multiple = "can't divide by a number that is a multiple of the modulus"
  factor = "can't divide by a number that shares a factor with the modulus"
  (before, after) = each(
    ("output r =", ""),
    ("let unused =", "output r = x"),
    (`repeat 0 with s = x { next s =`, "} output r = s"),
  )

  for (formula, problem) in [
    ("x / 0", "2:5: can't divide by zero"),
    ("0 / (3 - 3)", "2:5: can't divide by zero"),
    ("1 / 2 + x / modulus / 2", "2:13: {multiple}"),
    ("1 / -510", "2:5: {multiple}"),
    ("x / (1 / 2 - 1 / 2)", "2:5: {multiple}"),
    ("x / 2 / 3", "2:9: {factor}"),
    ("3 * x / 3", "2:9: {factor}"),
    ("3 / 6", "2:5: {factor}"),
    ("x / 5^2^40", "2:5: {factor}"),
    ("5^2^40 / 5", "2:10: {factor}, and what's divided is too large to work out exactly"),
    ("x // 2", "2:4: expected a number, a name or a parenthesis"),
  ] {
    expect problem_with("modulus 255 input x {before}\n{formula} {after}") == problem
  }
}

// Only the last of these isn't a constant.
table Operand | text: Str                | is_large: Bool {
  whole       | "7"                      | false
  fraction    | "(1 / 2)"                | false
  named_half  | "half"                   | false
  large       | "7^2^40"                 | true
  named_large | "big"                    | true
  under_large | "(1 / (half + big * 3))" | true
  variable    | "x"                      | false
}

type Sign = plus | minus | times
type Terms = List<(Sign, Operand)> where it.size <= 3

test "a refused division says too large just when what's divided is a constant with a large part" (
  first: Operand,
  rest: Terms,
) {
  // The 1 keeps an exact sum from being 0, which any divisor goes into.
  var divided: Text = "1 + {first.text}"
  for (sign, operand) in rest { divided.add(" {["+", "-", "*"][Int(sign)]} {operand.text}") }

  operands = rest.map(term => term.1) + [first]
  is_large = operands.any(operand => operand.is_large) and not operands.has(:variable)
  reason = if is_large { ", and what's divided is too large to work out exactly" } else { "" }

  start = "modulus 2^31 - 5 input x let half = 1 / 2 let big = 2^2^40"
  dividend = each("({divided})", "named", "-named^2 / 2")
  for (divisor, problem) in [
    ("modulus^20", "a number that is a multiple of the modulus{reason}"),
    ("3^50", "a number that shares a factor with the modulus{reason}"),
    ("3^2^40", "a number that shares a factor with the modulus{reason}"),
    ("0", "zero"),
  ] {
    text = "{start} let named = {divided} output r = {dividend} /\n{divisor}"
    expect problem_with(text) == "2:1: can't divide by {problem}"
  }
}
