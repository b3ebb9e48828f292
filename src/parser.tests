import ./helpers { nats, outputs_of, problem_with, value_of }

test "operators bind as they do in mathematics" {
  expect value_of("x + y * 2") == "27"
  expect value_of("(x + y) * 2") == "34"
  expect value_of("y - x - 1") == "2"
  expect value_of("x - y") == "248"
  expect value_of("-x^2") == "202"
  expect value_of("-2^2 + 5") == "1"
  expect value_of("2^3^2") == "10"
  expect value_of("2 * x^2") == "98"
  expect value_of("0x1F - 3 * 4") == "19"
  expect value_of("x * x^(modulus - 2)") == "1"
  expect value_of("x^0 + 0^0") == "2"
}

test "a file has named constants, ranges, comments and several outputs" {
  parsed = parse("""
    let n = 7  # The exponent
    modulus 2^n - 1
    input a
    input b, c < 10
    input d <= 2^n * 2
    output twice = a
      + a
    output more = twice + d
    """)

  expect parsed.modulus.value == Nat.from_u64(127)
  expect parsed.inputs.map(input => "{input.name} {input.most}") == ["a 126", "b 9", "c 9", "d 256"]
  expect parsed.outputs.map(output => output.name) == ["twice", "more"]

  expect parsed.evaluate(nats([3, 0, 0, 200])) == nats([6, 79])
}

test "a mistake in the declarations is reported where it is" {
  expect problem_with("") == "1:1: the file declares no modulus"
  expect problem_with("modulus 7") == "1:10: the file has no output"
  expect problem_with("modulus 7\nmodulus 7") == "2:1: the modulus is declared twice"
  expect problem_with("modulus -7") == "1:9: the modulus can't be negative"
  expect problem_with("modulus 2^8 + 1")
    == "1:9: the modulus must be just under a power of two: at least three quarters of it"
  expect problem_with("input x") == "1:1: declare the modulus before any input"
  expect problem_with("modulus 7\ninput x, x") == "2:10: x is already defined"
  expect problem_with("modulus 7\ninput let") == "2:7: expected a name"
  expect problem_with("modulus 7\ninput _1") == "2:7: expected a name"
  expect problem_with("modulus 7\ninput x < 0") == "2:9: no number from 0 up is in this range"
  expect problem_with("modulus 7\ninput x < x") == "2:11: an input's limit can't depend on an input"
}

test "a mistake in a formula is reported where it is" {
  start = "modulus 7 input x output r =\n"
  expect problem_with(start + "r") == "2:1: r isn't defined"
  expect problem_with(start + "2x") == "2:1: 2x isn't a number"
  expect problem_with(start + "x +") == "2:4: expected a number, a name or a parenthesis"
  expect problem_with(start + "x % 2")
    == "2:3: expected an operator, or modulus, input, let, repeat or output"
  expect problem_with(start + "2^x") == "2:3: an exponent can't depend on an input"
  expect problem_with(start + "x^-1") == "2:3: an exponent can't be negative"
  expect problem_with(start + "x^2^2^127") == "2:5: this power is too large for an exponent"
  expect problem_with(start + "x^2^2^50") == "2:5: this power is too large for an exponent"
  expect problem_with(start + "x^1^2^62") == "none"
  expect problem_with(start + "x^(1^2^50 + 0^2^50)") == "none"
  expect problem_with(start + "(".repeat(5000)).ends_with("this expression is nested too deeply")
}

test "an expression can be nested 1,000 deep, and no more" {
  (before, after) = each(("(", ")"), ("-", ""), ("1^", ""))
  start = "modulus 7 output r = "
  expect problem_with(start + before.repeat(1000) + "1" + after.repeat(1000)) == "none"
  expect problem_with(start + before.repeat(1001) + "1" + after.repeat(1001))
    .ends_with("this expression is nested too deeply")
}

test "an exact power can be 2^2^24, and no more" {
  expect problem_with("let a = 2^2^24 modulus 7 input x < a output r = x") == "none"
  expect problem_with("modulus 2^(2^24 + 1)") == "1:11: this power is too large for the modulus"
}

test "a sign can be raised to the modulus" {
  expect outputs_of("modulus 2^127 - 1 output r = (-1)^modulus + 3") == "2"
}

test "a power of 0, 1 or -1 is never too large" (factor: u16, shift: u8, offset: u8) {
  // A power of an input is worked out by slow arithmetic, and has no limit.
  (base, exponent) = (each(-1..=1), "({factor} * 2^{shift} + {offset})")
  expect value_of("({base})^{exponent}") == value_of("(x - x + {base})^{exponent}")
  expect problem_with("modulus 7 input x < 2 + ({base})^{exponent} output r = x") == "none"
}

test "an exact constant can have as many bits as 2^2^24, and no more, however it's made" {
  start = "modulus 7 let a = 2^2^24 output r = 1 input x <=\n"
  too_large = "is too large for an input's limit"
  expect problem_with(start + "(a - 1) * 2 + 1") == "none"
  expect problem_with(start + "a + a") == "2:5: this sum {too_large}"
  expect problem_with(start + "-a - a") == "2:6: this difference {too_large}"
  expect problem_with(start + "a * 2") == "2:5: this product {too_large}"
  expect problem_with(start + "3^11000000") == "2:3: this power {too_large}"
  expect problem_with(start + "0x2" + "0".repeat(1 << 22)) == "2:1: this number is too large"
}

test "a sum, a difference, a product or a power that's too large gives its remainder" {
  // The same formula on an input is worked out by slow arithmetic.
  formula = each("a + a", "-a - a", "a * -3", "a^3", "(-a * 2)^0", "5 - a^2")
  expect value_of(formula.replace("a", "(2^2^24)"))
    == value_of(formula.replace("a", "((x - 5)^2^24)"))
}

test "a constant that's squared again and again doesn't fill the memory" {
  // The Lucas-Lehmer sequence from 4, whose 24th term is the first of over 2^24 bits.
  var text: Text = "modulus 2^127 - 1 let s0 = 4\n"
  for round in 1..=125 { text.add("let s{round} = s{round - 1} * s{round - 1} - 2\n") }
  expect outputs_of(text + "output r = s125") == "0"
  expect problem_with(text + "input x < s23 input y < s24")
    == "127:25: s24 is too large for an input's limit"
}

test "a large constant is refused where its exact value is needed" {
  start = "modulus 2^127 - 1\ninput x\nlet e = 3^modulus\n"
  expect problem_with(start + "output r = x^(e + 1)") == "4:15: e is too large for an exponent"
  expect problem_with(start + "output r = 2^(1 - e^2)") == "4:19: e is too large for an exponent"
  expect problem_with(start + "input y <= e") == "4:12: e is too large for an input's limit"
  expect problem_with("let p = 2^2^127\nmodulus p - 1") == "2:9: p is too large for the modulus"
}

test "damaged text is read or refused" (position: u8, new_byte: u8?) {
  var text = copy "modulus 2^8-5 input x,y<=0xff let t=(x+1)*-y output r=t^3 # end".bytes
  at = Int(position) % text.size
  if new_byte is some(byte) { text[at] = byte } else { text.truncate(at) }
  _ = problem_with(text.utf8_lossy())
}

test "a comment ends at a carriage return" {
  expect value_of("x  # the first term\r  + y\r") == "17"
}

test "a file can begin with a byte-order mark" {
  expect problem_with("\u{feff}modulus 7 output r = 1") == "none"
}

table LineEnding | text: Str {
  lf             | "\n"
  cr_lf          | "\r\n"
  cr             | "\r"
}

type Layout { ending: LineEnding, has_comment: Bool }

test "a file means the same however an editor saved it" (layouts: [Layout; 5], has_mark: Bool) {
  lines = ["modulus 251", "input x, y", "output r = x", "  + y", "output s = r * r"]
  var saved: Text = if has_mark { "\u{feff}" } else { "" }
  for at, layout in layouts {
    saved.add(lines[at] + (if layout.has_comment { " # + 1" } else { "" }) + layout.ending.text)
  }

  expect problem_with(saved + " ?").starts_with("6:2: ")
  expect parse(saved) == parse(lines.join(" "))
}

test "a repeat's names take their next values together" {
  (count, expected) = each((0, "7 10"), (1, "10 17"), (2, "17 27"), (7, "186 50"))
  round = each("next a = b next b = a + b", "next b = a + b let c = b next a = c")
  text = "modulus 251 input x, y repeat {count} with a = x, b = y \{ {round} }"
  expect outputs_of("{text} output r = a output s = b", [7, 10]) == expected
}

test "repeats can follow one another, and inputs can follow them" {
  parsed = parse("""
    modulus 251
    input x
    repeat 3 with a = x \{ let k = 2 next a = a^k }
    input y
    repeat modulus - 247 with b = a \{ let k = a * y next b = b + k }
    let k = b - a
    output r = k
    """)

  // a is 2^8, or 5, and b gains 15 in each of four rounds.
  expect parsed.evaluate(nats([2, 3])) == nats([60])
  expect parsed.evaluate(nats([2, 3]), 2) == nats([96])
}

test "repeat, with and next can be names" {
  text = """
    modulus 251
    input x, y
    let with = 3
    repeat with with repeat = x, next = y \{ next next = next + with next repeat = repeat - next }
    output r = repeat
    """

  expect outputs_of(text, [7, 10]) == "219"
}

test "a large constant in a repeat stands for its remainder" {
  text = `modulus 251 repeat 2 with s = 3^2^40 { next s = s * 5^2^40 } output r = s`
  expect outputs_of(text) == value_of("3^2^40 * 5^2^41")
}

test "a count is an exact constant, of up to a billion" {
  for (count, problem) in [
    ("0", "none"),
    ("10^9", "none"),
    ("10^9 + 1", "2:1: this count is too large: the most is 1,000,000,000"),
    ("2^64 + 1", "2:1: this count is too large: the most is 1,000,000,000"),
    ("3^modulus", "2:3: this power is too large for a count"),
    ("-1", "2:1: a count can't be negative"),
    ("x", "2:1: a count can't depend on an input"),
  ] {
    text = "modulus 2^127 - 1 input x repeat\n{count} with s = x \{ next s = s } output r = s"
    expect problem_with(text) == problem
  }
}

test "a mistake in a repeat is reported where it is" {
  expect problem_with("repeat 1") == "1:1: declare the modulus before any repeat"

  start = "modulus 7 input x repeat {each(0, 1, 5)}\n"
  unexpected = "expected an operator, or let, next or }"
  for (rest, problem) in [
    (`{ }`, "2:1: expected an operator, or with"),
    (`with { }`, "2:6: expected a name"),
    (`with x = 1`, "2:6: x is already defined"),
    (`with a = 1, a = 2`, "2:13: a is already defined"),
    (`with a = a`, "2:10: a isn't defined"),
    (`with a = 1, b = a`, "2:17: a isn't defined"),
    (`with a = 1, b = 2 { next a = b }`, "2:32: b has no next"),
    (`with a = 1 { next a = 1 next a = 2 }`, "2:30: a already has a next"),
    (`with a = 1 { next x = 1 }`, "2:19: x isn't this repeat's to set"),
    (`with a = 1 { let b = 1 next b = 1 }`, "2:29: b isn't this repeat's to set"),
    (`with a = 1 { let a = 1 }`, "2:18: a is already defined"),
    (`with a = 1 { next a = 1`, "2:24: {unexpected}"),
    (`with a = 1 { output r = a }`, "2:14: {unexpected}"),
    (`with a = 1 { input y }`, "2:14: {unexpected}"),
    (`with a = 1 { repeat 2 with b = a { next b = b } }`, "2:14: {unexpected}"),
    (`with a = 1 { let b = a next a = b } output r = b`, "2:48: b isn't defined"),
    (`with a = 1 { next a = 1 } let a = 2`, "2:31: a is already defined"),
    (`with a = 1 { next a = x^a }`, "2:25: an exponent can't depend on an input or a with name"),
    (`with a = 1 { next a = 1 } repeat a`, "2:34: a count can't depend on an input or a with name"),
  ] {
    expect problem_with(start + rest) == problem
  }
}

test "a damaged repeat is read or refused" (position: u8, new_byte: u8?) {
  var text = copy `modulus 7 repeat 2 with a=1,b=2{let t=a next a=b next b=t}output r=a`.bytes
  at = Int(position) % text.size
  if new_byte is some(byte) { text[at] = byte } else { text.truncate(at) }
  _ = problem_with(text.utf8_lossy())
}

test "a division binds as a product does" {
  expect value_of("12 / 4") == "3"
  expect value_of("x / 2") == "129"
  expect value_of("y / 2 * 3") == "15"
  expect value_of("y * 6 / 3 / 2") == "10"
  expect value_of("8 * x / 2^3") == "7"
  expect value_of("x + y / 5") == "9"
  expect value_of("y / -2") == "246"
  expect value_of("y / -2^2 * 2") == "246"
  expect value_of("x / (1 / 2)") == "14"
  expect value_of("(1 / 2)^3 * 8") == "1"
}

test "a quotient is the one number that gives what was divided, and is refused if there isn't one" {
  modulus = each(7, 12, 15)
  for a in 0..modulus {
    for b in -modulus..=2 * modulus {
      answers = List.filled_by(modulus, n => n).filter(n => (n * b - a) % modulus == 0)
      text = "modulus {modulus} input x output r = x / {b}"
      if answers is [answer] {
        expect outputs_of(text, [a]) == "{answer}"
      } else {
        expect problem_with(text).starts_with("1:") and problem_with(text).contains("can't divide")
      }
    }
  }
}

test "a constant is divided as an input is" (a: i32, b: i32) {
  if b % 251 == 0 { return }
  expect value_of("{a} / {b}") == value_of("(x - x + {a}) / {b}")
  expect value_of("{a} / {b} * {b}") == "{Int(a).floor_mod(251)}"
}

test "a whole quotient is exact, whatever the modulus" {
  parsed = parse("""
    let n = -16 / -2
    modulus (2^(n + 1) - 4) / 2
    input x < 3 * modulus / 2
    repeat modulus / 127 with s = x \{ next s = s^(12 / 4) }
    output a = s
    output b = 12 / -4
    output c = 5 * modulus / modulus
    output d = 0 / 2
    """)

  expect parsed.inputs[0].most == Nat.from_u64(380)
  expect parsed.evaluate(nats([2])).map(value => "{value}") == ["4", "251", "5", "0"]
}

test "a fraction is refused where an exact value is needed" {
  (before, after, purpose) = each(
    ("modulus", "", "the modulus"),
    ("modulus 7 input x <", "", "an input's limit"),
    ("modulus 7 input x output r = x^(", ")", "an exponent"),
    ("modulus 7 repeat", " with", "a count"),
  )

  fraction = "has a fraction in it, so it can't be used for {purpose}"
  for (constant, problem) in [
    ("15 / 2", "2:6: this quotient {fraction}"),
    ("7 / 2 * 4", "2:5: this quotient {fraction}"),
    ("1 + half^2", "2:5: half {fraction}"),
    ("7 / half", "2:5: half {fraction}"),
    ("big / 2", "2:1: big is too large for {purpose}"),
    ("2 / big", "2:5: big is too large for {purpose}"),
  ] {
    expect problem_with("let half = 1 / 2 let big = 2^2^40 {before}\n{constant}{after}") == problem
  }
}

test "a fraction can come before the modulus, and can be divided by later" {
  text = "let a = 1 / 2 let b = a / 3 modulus 251 output r = 1 / b + 1 / a + 6 * b"
  expect outputs_of(text) == "9"
}

test "a large constant can be divided, and can divide" {
  expect value_of("3^2^40 / 3") == value_of("3^(2^40 - 1)")
  expect value_of("x / 3^2^40") == value_of("x * 3^(2^40 * 249)")
}

test "a division that can't be done is reported at its divisor, even if it isn't used" {
  multiple = "can't divide by a number that is a multiple of the modulus"
  factor = "can't divide by a number that shares a factor with the modulus"
  (before, after) = each(
    ("output r =", ""),
    ("let unused =", "output r = x"),
    (`repeat 0 with s = x { next s =`, "} output r = s"),
  )

  for (formula, problem) in [
    ("x / 0", "2:5: can't divide by zero"),
    ("0 / (3 - 3)", "2:5: can't divide by zero"),
    ("1 / 2 + x / modulus / 2", "2:13: {multiple}"),
    ("1 / -510", "2:5: {multiple}"),
    ("x / (1 / 2 - 1 / 2)", "2:5: {multiple}"),
    ("x / 2 / 3", "2:9: {factor}"),
    ("3 * x / 3", "2:9: {factor}"),
    ("3 / 6", "2:5: {factor}"),
    ("x / 5^2^40", "2:5: {factor}"),
    ("5^2^40 / 5", "2:10: {factor}, and what's divided is too large to work out exactly"),
    ("x // 2", "2:4: expected a number, a name or a parenthesis"),
  ] {
    expect problem_with("modulus 255 input x {before}\n{formula} {after}") == problem
  }
}

test "a divisor is a constant" {
  start = "modulus 7 input x\n"
  expect problem_with(start + "let a = 1 / (x - x + 1)")
    == "2:13: a divisor can't depend on an input"

  for rest in [
    `repeat 1 with s = 2 { next s = x / s }`,
    `repeat 0 with s = 2 { next s = 2 } let a = x / s`,
  ] {
    expect problem_with(start + rest).ends_with("a divisor can't depend on an input or a with name")
  }
}

// Only the last of these isn't a constant.
table Operand | text: Str                | is_large: Bool {
  whole       | "7"                      | false
  fraction    | "(1 / 2)"                | false
  named_half  | "half"                   | false
  large       | "7^2^40"                 | true
  named_large | "big"                    | true
  under_large | "(1 / (half + big * 3))" | true
  variable    | "x"                      | false
}

type Sign = plus | minus | times
type Terms = List<(Sign, Operand)> where it.size <= 3

test "a refused division says too large just when what's divided is a constant with a large part" (
  first: Operand,
  rest: Terms,
) {
  // The 1 keeps an exact sum from being 0, which any divisor goes into.
  var divided: Text = "1 + {first.text}"
  for (sign, operand) in rest { divided.add(" {["+", "-", "*"][Int(sign)]} {operand.text}") }

  operands = rest.map(term => term.1) + [first]
  is_large = operands.any(operand => operand.is_large) and not operands.has(:variable)
  reason = if is_large { ", and what's divided is too large to work out exactly" } else { "" }

  start = "modulus 2^31 - 5 input x let half = 1 / 2 let big = 2^2^40"
  dividend = each("({divided})", "named", "-named^2 / 2")
  for (divisor, problem) in [
    ("modulus^20", "a number that is a multiple of the modulus{reason}"),
    ("3^50", "a number that shares a factor with the modulus{reason}"),
    ("3^2^40", "a number that shares a factor with the modulus{reason}"),
    ("0", "zero"),
  ] {
    text = "{start} let named = {divided} output r = {dividend} /\n{divisor}"
    expect problem_with(text) == "2:1: can't divide by {problem}"
  }
}
