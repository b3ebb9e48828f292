import ./drawn_formulas { Lines, ModulusBits, SmallPiece, statements }
import ./helpers { listing_for, outputs_of, problem_with, value_of }

// How large an exact constant can be

test "an exact power can be 2^2^24, and no more" {
  expect problem_with("let a = 2^2^24 modulus 7 input x < a output r = x") == "none"
  expect problem_with("modulus 2^(2^24 + 1)") == "1:11: this power is too large for the modulus"
}

test "an exact constant can have as many bits as 2^2^24, and no more, however it's made" {
  start = "modulus 7 let a = 2^2^24 output r = 1 input x <=\n"
  too_large = "is too large for an input's limit"
  expect problem_with(start + "(a - 1) * 2 + 1") == "none"
  expect problem_with(start + "a + a") == "2:5: this sum {too_large}"
  expect problem_with(start + "-a - a") == "2:6: this difference {too_large}"
  expect problem_with(start + "a * 2") == "2:5: this product {too_large}"
  expect problem_with(start + "3^11000000") == "2:3: this power {too_large}"
  expect problem_with(start + "0x2" + "0".repeat(1 << 22)) == "2:1: this number is too large"
}

test "a sign can be raised to the modulus" {
  expect outputs_of("modulus 2^127 - 1 output r = (-1)^modulus + 3") == "2"
}

test "a power of 0, 1 or -1 is never too large" (factor: u16, shift: u8, offset: u8) {
  // A power of an input is worked out by slow arithmetic, and has no limit.
  (base, exponent) = (each(-1..=1), "({factor} * 2^{shift} + {offset})")
  expect value_of("({base})^{exponent}") == value_of("(x - x + {base})^{exponent}")
  expect problem_with("modulus 7 input x < 2 + ({base})^{exponent} output r = x") == "none"
}

// A larger one stands for its remainder

test "a sum, a difference, a product or a power that's too large gives its remainder" {
  // The same formula on an input is worked out by slow arithmetic.
  formula = each("a + a", "-a - a", "a * -3", "a^3", "(-a * 2)^0", "5 - a^2")
  expect value_of(formula.replace("a", "(2^2^24)"))
    == value_of(formula.replace("a", "((x - 5)^2^24)"))
}

test "a constant that's squared again and again doesn't fill the memory" {
  // The Lucas-Lehmer sequence from 4, whose 24th term is the first of over 2^24 bits.
  var text: Text = "modulus 2^127 - 1 let s0 = 4\n"
  for round in 1..=125 { text.add("let s{round} = s{round - 1} * s{round - 1} - 2\n") }
  expect outputs_of(text + "output r = s125") == "0"
  expect problem_with(text + "input x < s23 input y < s24")
    == "127:25: s24 is too large for an input's limit"
}

test "a large constant in a repeat stands for its remainder" {
  text = `modulus 251 repeat 2 with s = 3^2^40 { next s = s * 5^2^40 } output r = s`
  expect outputs_of(text) == value_of("3^2^40 * 5^2^41")
}

test "a constant of any size gives the listing of its remainder, wherever the modulus is" (
  lines: Lines,
  base: i32,
  extra: u16,
  small: i32,
  modulus_bits: ModulusBits,
  piece_bits: SmallPiece,
) {
  modulus = "modulus 2^{modulus_bits} - 1\n"
  exponent = "(2^40 + {extra})"

  // A formula that needs an input is worked out by slow arithmetic, and has no limit.
  seeds = "input zero let v0 = (zero + {base})^{exponent} let v1 = zero + {small}\n"
  remainder = outputs_of(modulus + seeds + statements(lines), [0])

  constants = "let v0 = ({base})^{exponent} let v1 = {small}\n{statements(lines)}\n"
  start = each(modulus + constants, constants + modulus)
  rest = "input x let t = r * x - r output s = t * (t + r^3)"
  expect listing_for(start + rest, 24, piece_bits)
    == listing_for("{modulus} output r = {remainder} {rest}", 24, piece_bits)
}

// Where the exact value is needed

test "a large constant is refused where its exact value is needed" {
  start = "modulus 2^127 - 1\ninput x\nlet e = 3^modulus\n"
  expect problem_with(start + "output r = x^(e + 1)") == "4:15: e is too large for an exponent"
  expect problem_with(start + "output r = 2^(1 - e^2)") == "4:19: e is too large for an exponent"
  expect problem_with(start + "input y <= e") == "4:12: e is too large for an input's limit"
  expect problem_with("let p = 2^2^127\nmodulus p - 1") == "2:9: p is too large for the modulus"
}

test "a remainder never stands in for the modulus, a limit or an exponent" (lines: Lines) {
  // `zero` is 0 whatever r is, so each of these would be read if its remainder were used.
  constants = "let v0 = 3^2^40 let v1 = v0\n{statements(lines)} let zero = r - r\n"
  text = each(
    "{constants} modulus 251 + zero",
    "{constants} modulus 251 input x < 9 + zero",
    "modulus 251 {constants} input x <= zero",
    "modulus 251 {constants} input x output s = x^zero",
    "modulus 251 {constants} let unused = 2^(zero + 1)",
    "{constants} output s = 1^(zero * 0) modulus 251",
  )

  expect problem_with(text).contains("too large")
}
