import ./helpers { nats, outputs_of, problem_with, value_of }

// Formulas and declarations

test "operators bind as they do in mathematics" {
  expect value_of("x + y * 2") == "27"
  expect value_of("(x + y) * 2") == "34"
  expect value_of("y - x - 1") == "2"
  expect value_of("x - y") == "248"
  expect value_of("-x^2") == "202"
  expect value_of("-2^2 + 5") == "1"
  expect value_of("2^3^2") == "10"
  expect value_of("2 * x^2") == "98"
  expect value_of("0x1F - 3 * 4") == "19"
  expect value_of("x * x^(modulus - 2)") == "1"
  expect value_of("x^0 + 0^0") == "2"
}

test "a file has named constants, ranges, comments and several outputs" {
  parsed = parse("""
    let n = 7  # The exponent
    modulus 2^n - 1
    input a
    input b, c < 10
    input d <= 2^n * 2
    output twice = a
      + a
    output more = twice + d
    """)

  expect parsed.modulus.value == Nat.from_u64(127)
  expect parsed.inputs.map(input => "{input.name} {input.most}") == ["a 126", "b 9", "c 9", "d 256"]
  expect parsed.outputs.map(output => output.name) == ["twice", "more"]

  expect parsed.evaluate(nats([3, 0, 0, 200])) == nats([6, 79])
}

test "a mistake in the declarations is reported where it is" {
  expect problem_with("") == "1:1: the file declares no modulus"
  expect problem_with("modulus 7") == "1:10: the file has no output"
  expect problem_with("modulus 7\nmodulus 7") == "2:1: the modulus is declared twice"
  expect problem_with("modulus -7") == "1:9: the modulus can't be negative"
  expect problem_with("modulus 2^8 + 1")
    == "1:9: the modulus must be just under a power of two: at least three quarters of it"
  expect problem_with("input x") == "1:1: declare the modulus before any input"
  expect problem_with("modulus 7\ninput x, x") == "2:10: x is already defined"
  expect problem_with("modulus 7\ninput let") == "2:7: expected a name"
  expect problem_with("modulus 7\ninput _1") == "2:7: expected a name"
  expect problem_with("modulus 7\ninput x < 0") == "2:9: no number from 0 up is in this range"
  expect problem_with("modulus 7\ninput x < x") == "2:11: an input's limit can't depend on an input"
}

test "a mistake in a formula is reported where it is" {
  start = "modulus 7 input x output r =\n"
  expect problem_with(start + "r") == "2:1: r isn't defined"
  expect problem_with(start + "2x") == "2:1: 2x isn't a number"
  expect problem_with(start + "x +") == "2:4: expected a number, a name or a parenthesis"
  expect problem_with(start + "x % 2")
    == "2:3: expected an operator, or modulus, input, let, repeat or output"
  expect problem_with(start + "2^x") == "2:3: an exponent can't depend on an input"
  expect problem_with(start + "x^-1") == "2:3: an exponent can't be negative"
  expect problem_with(start + "x^2^2^127") == "2:5: this power is too large for an exponent"
  expect problem_with(start + "x^2^2^50") == "2:5: this power is too large for an exponent"
  expect problem_with(start + "x^1^2^62") == "none"
  expect problem_with(start + "x^(1^2^50 + 0^2^50)") == "none"
  expect problem_with(start + "(".repeat(5000)).ends_with("this expression is nested too deeply")
}

test "an expression can be nested 1,000 deep, and no more" {
  (before, after) = each(("(", ")"), ("-", ""), ("1^", ""))
  start = "modulus 7 output r = "
  expect problem_with(start + before.repeat(1000) + "1" + after.repeat(1000)) == "none"
  expect problem_with(start + before.repeat(1001) + "1" + after.repeat(1001))
    .ends_with("this expression is nested too deeply")
}

test "damaged text is read or refused" (position: u8, new_byte: u8?) {
  var text = copy "modulus 2^8-5 input x,y<=0xff let t=(x+1)*-y output r=t^3 # end".bytes
  at = Int(position) % text.size
  if new_byte is some(byte) { text[at] = byte } else { text.truncate(at) }
  _ = problem_with(text.utf8_lossy())
}

// Repeats

test "a repeat's names take their next values together" {
  (count, expected) = each((0, "7 10"), (1, "10 17"), (2, "17 27"), (7, "186 50"))
  round = each("next a = b next b = a + b", "next b = a + b let c = b next a = c")
  text = "modulus 251 input x, y repeat {count} with a = x, b = y \{ {round} }"
  expect outputs_of("{text} output r = a output s = b", [7, 10]) == expected
}

test "repeats can follow one another, and inputs can follow them" {
  parsed = parse("""
    modulus 251
    input x
    repeat 3 with a = x \{ let k = 2 next a = a^k }
    input y
    repeat modulus - 247 with b = a \{ let k = a * y next b = b + k }
    let k = b - a
    output r = k
    """)

  // a is 2^8, or 5, and b gains 15 in each of four rounds.
  expect parsed.evaluate(nats([2, 3])) == nats([60])
  expect parsed.evaluate(nats([2, 3]), 2) == nats([96])
}

test "repeat, with and next can be names" {
  text = """
    modulus 251
    input x, y
    let with = 3
    repeat with with repeat = x, next = y \{ next next = next + with next repeat = repeat - next }
    output r = repeat
    """

  expect outputs_of(text, [7, 10]) == "219"
}

test "a count is an exact constant, of up to a billion" {
  for (count, problem) in [
    ("0", "none"),
    ("10^9", "none"),
    ("10^9 + 1", "2:1: this count is too large: the most is 1,000,000,000"),
    ("2^64 + 1", "2:1: this count is too large: the most is 1,000,000,000"),
    ("3^modulus", "2:3: this power is too large for a count"),
    ("-1", "2:1: a count can't be negative"),
    ("x", "2:1: a count can't depend on an input"),
  ] {
    text = "modulus 2^127 - 1 input x repeat\n{count} with s = x \{ next s = s } output r = s"
    expect problem_with(text) == problem
  }
}

test "a mistake in a repeat is reported where it is" {
  expect problem_with("repeat 1") == "1:1: declare the modulus before any repeat"

  start = "modulus 7 input x repeat {each(0, 1, 5)}\n"
  unexpected = "expected an operator, or let, next or }"
  for (rest, problem) in [
    (`{ }`, "2:1: expected an operator, or with"),
    (`with { }`, "2:6: expected a name"),
    (`with x = 1`, "2:6: x is already defined"),
    (`with a = 1, a = 2`, "2:13: a is already defined"),
    (`with a = a`, "2:10: a isn't defined"),
    (`with a = 1, b = a`, "2:17: a isn't defined"),
    (`with a = 1, b = 2 { next a = b }`, "2:32: b has no next"),
    (`with a = 1 { next a = 1 next a = 2 }`, "2:30: a already has a next"),
    (`with a = 1 { next x = 1 }`, "2:19: x isn't this repeat's to set"),
    (`with a = 1 { let b = 1 next b = 1 }`, "2:29: b isn't this repeat's to set"),
    (`with a = 1 { let a = 1 }`, "2:18: a is already defined"),
    (`with a = 1 { next a = 1`, "2:24: {unexpected}"),
    (`with a = 1 { output r = a }`, "2:14: {unexpected}"),
    (`with a = 1 { input y }`, "2:14: {unexpected}"),
    (`with a = 1 { repeat 2 with b = a { next b = b } }`, "2:14: {unexpected}"),
    (`with a = 1 { let b = a next a = b } output r = b`, "2:48: b isn't defined"),
    (`with a = 1 { next a = 1 } let a = 2`, "2:31: a is already defined"),
    (`with a = 1 { next a = x^a }`, "2:25: an exponent can't depend on an input or a with name"),
    (`with a = 1 { next a = 1 } repeat a`, "2:34: a count can't depend on an input or a with name"),
  ] {
    expect problem_with(start + rest) == problem
  }
}

test "a damaged repeat is read or refused" (position: u8, new_byte: u8?) {
  var text = copy `modulus 7 repeat 2 with a=1,b=2{let t=a next a=b next b=t}output r=a`.bytes
  at = Int(position) % text.size
  if new_byte is some(byte) { text[at] = byte } else { text.truncate(at) }
  _ = problem_with(text.utf8_lossy())
}

// How the file was saved

test "a comment ends at a carriage return" {
  expect value_of("x  # the first term\r  + y\r") == "17"
}

test "a file can begin with a byte-order mark" {
  expect problem_with("\u{feff}modulus 7 output r = 1") == "none"
}

table LineEnding | text: Str {
  lf             | "\n"
  cr_lf          | "\r\n"
  cr             | "\r"
}

type Layout { ending: LineEnding, has_comment: Bool }

test "a file means the same however an editor saved it" (layouts: [Layout; 5], has_mark: Bool) {
  lines = ["modulus 251", "input x, y", "output r = x", "  + y", "output s = r * r"]
  var saved: Text = if has_mark { "\u{feff}" } else { "" }
  for at, layout in layouts {
    saved.add(lines[at] + (if layout.has_comment { " # + 1" } else { "" }) + layout.ending.text)
  }

  expect problem_with(saved + " ?").starts_with("6:2: ")
  expect parse(saved) == parse(lines.join(" "))
}
