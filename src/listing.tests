// What the command prints without `--run`.
import server/scenarios
import ./main { run_tool }

with scenarios

// Whole listings

test "prints the routine with its bounds" {
  text = "modulus 251 input x < 100 input y < 4 output r = x * y"
  expect run_tool("- --word 16 --piece 8", input: text).stdout == """
    # Modulus: 2^8 - 5
    # Words: 16 bits, unsigned
    # Pieces: 8 bits, lowest first
    # Input x: 0 to 99
    # Input y: 0 to 3

    # Load x
    _0 = x[0]                             # <= 99 (7 bits)

    # Load y
    _1 = y[0]                             # <= 3 (2 bits)

    # Work out r
    _2 = _0 * _1                          # <= 297 (9 bits)

    # Reduce r fully
    _3 = _2 + 5                           # <= 302 (9 bits)
    _4 = _3 >> 8                          # <= 1 (1 bit)
    _5 = _4 * 5                           # <= 5 (3 bits)
    _6 = _2 + _5                          # <= 302 (9 bits)
    _7 = _6 & 255                         # <= 255 (8 bits)

    # Output r
    r[0] = _7                             # <= 255 (8 bits)

    # 2 products, 2 sums, 0 differences, 1 shift, 1 mask
    # The fullest word uses 9 of its 16 bits.
    # Agreed with slow arithmetic in 200 trials.

    """
}

test "each output is printed with its own pieces" {
  text = "modulus 251 input x, y < 128 output a = x output b = y output c = 18"
  expect run_tool("- -w 16 -p 4 --trials 1", input: text).stdout == """
    # Modulus: 2^8 - 5
    # Words: 16 bits, unsigned
    # Pieces: 4 bits, lowest first
    # Input x: 0 to 127
    # Input y: 0 to 127

    # Load x
    _0 = x[0]                             # <= 15 (4 bits)
    _1 = x[1]                             # <= 7 (3 bits)

    # Load y
    _2 = y[0]                             # <= 15 (4 bits)
    _3 = y[1]                             # <= 7 (3 bits)

    # Output a
    a[0] = _0                             # <= 15 (4 bits)
    a[1] = _1                             # <= 7 (3 bits)

    # Output b
    b[0] = _2                             # <= 15 (4 bits)
    b[1] = _3                             # <= 7 (3 bits)

    # Output c
    c[0] = 2                              # <= 2 (2 bits)
    c[1] = 1                              # <= 1 (1 bit)

    # 0 products, 0 sums, 0 differences, 0 shifts, 0 masks
    # The fullest word uses 4 of its 16 bits.
    # Agreed with slow arithmetic in 1 trial.

    """
}

test "a heading is printed only above the steps that it's for" {
  text = "modulus 251 input z, x < 9 let unused = z * x output a = 9 - x output b = x * x"
  sections = run_tool("- -w 16 -p 8", input: text).stdout.split_text("\n\n").list()
  expect sections[1..sections.size - 1].map(section => section.cut('=').0) == [
    "# Load x\n_0 ",
    "# Work out a\n_1 ",
    "# Work out b\n_3 ",
    "# Reduce a fully\n_4 ",
    "# Output a\na[0] ",
    "# Output b\nb[0] ",
  ]
}

test "a formula can divide by three" {
  text = "modulus 2^31 - 1 input x output r = x * 3^(modulus - 2)"
  expect run_tool("- --word 64 --piece 31", input: text).stdout == """
    # Modulus: 2^31 - 1
    # Words: 64 bits, unsigned
    # Pieces: 31 bits, lowest first
    # Input x: 0 to 0x7ffffffe

    # Load x
    _0 = x[0]                             # <= 0x7ffffffe (31 bits)

    # Work out r
    _1 = _0 * 0x55555555                  # <= 0x2aaaaaa9d5555556 (62 bits)

    # Reduce r fully
    _2 = _1 >> 31                         # <= 0x55555553 (31 bits)
    _3 = _1 & 0x7fffffff                  # <= 0x7fffffff (31 bits)
    _4 = _2 + _3                          # <= 0xd5555552 (32 bits)
    _5 = _4 + 1                           # <= 0xd5555553 (32 bits)
    _6 = _5 >> 31                         # <= 1 (1 bit)
    _7 = _4 + _6                          # <= 0xd5555553 (32 bits)
    _8 = _7 & 0x7fffffff                  # <= 0x7fffffff (31 bits)

    # Output r
    r[0] = _8                             # <= 0x7fffffff (31 bits)

    # 1 product, 3 sums, 0 differences, 2 shifts, 2 masks
    # The fullest word uses 62 of its 64 bits.
    # Agreed with slow arithmetic in 200 trials.

    """
}

// Repeats

test "a round is listed once, between the lines that set its names" {
  text = `modulus 3 input x repeat 7 with a = x, b = 1 { next a = b next b = a + a } output r = b`
  expect run_tool("- -w 8 -p 3", input: text).stdout == """
    # Modulus: 2^2 - 1
    # Words: 8 bits, unsigned
    # Pieces: 3 bits, lowest first
    # Input x: 0 to 2

    # Load x
    _0 = x[0]                             # <= 2 (2 bits)

    # Set a
    a[0] = _0                             # <= 7 (3 bits)

    # Set b
    b[0] = 1                              # <= 7 (3 bits)

    repeat 7 \{

    # Load a
    _1 = a[0]                             # <= 7 (3 bits)

    # Load b
    _2 = b[0]                             # <= 7 (3 bits)

    # Work out the next b
    _3 = _1 + _1                          # <= 14 (4 bits)

    # Carry b
    _4 = _3 >> 2                          # <= 3 (2 bits)
    _5 = _3 & 3                           # <= 3 (2 bits)
    _6 = _4 + _5                          # <= 6 (3 bits)

    # Set a
    a[0] = _2                             # <= 7 (3 bits)

    # Set b
    b[0] = _6                             # <= 7 (3 bits)
    }

    # Load b
    _7 = b[0]                             # <= 7 (3 bits)

    # Reduce r fully
    _8 = _7 >> 2                          # <= 1 (1 bit)
    _9 = _7 & 3                           # <= 3 (2 bits)
    _10 = _8 + _9                         # <= 4 (3 bits)
    _11 = _10 + 1                         # <= 5 (3 bits)
    _12 = _11 >> 2                        # <= 1 (1 bit)
    _13 = _10 + _12                       # <= 5 (3 bits)
    _14 = _13 & 3                         # <= 3 (2 bits)

    # Output r
    r[0] = _14                            # <= 3 (2 bits)

    # 0 products, 5 sums, 0 differences, 3 shifts, 3 masks
    # The fullest word uses 4 of its 8 bits.
    # Agreed with slow arithmetic in 200 trials.

    """
}

test "a squaring is listed between its braces, after s is set" {
  text = `modulus 2^13 - 1 input x repeat 11 with s = x { next s = s^2 - 2 } output r = s`
  expect run_tool("- --word 64 --piece 16", input: text).stdout == """
    # Modulus: 2^13 - 1
    # Words: 64 bits, unsigned
    # Pieces: 16 bits, lowest first
    # Input x: 0 to 0x1ffe

    # Load x
    _0 = x[0]                             # <= 0x1ffe (13 bits)

    # Set s
    s[0] = _0                             # <= 0x3fff (14 bits)

    repeat 11 \{

    # Load s
    _1 = s[0]                             # <= 0x3fff (14 bits)

    # Work out the next s
    _2 = _1 * _1                          # <= 0xfff8001 (28 bits)
    _3 = _2 + 0x1ffd                      # <= 0xfff9ffe (28 bits)

    # Carry s
    _4 = _3 >> 13                         # <= 0x7ffc (15 bits)
    _5 = _3 & 0x1fff                      # <= 0x1fff (13 bits)
    _6 = _4 + _5                          # <= 0x9ffb (16 bits)
    _7 = _6 >> 13                         # <= 4 (3 bits)
    _8 = _6 & 0x1fff                      # <= 0x1fff (13 bits)
    _9 = _7 + _8                          # <= 0x2003 (14 bits)

    # Set s
    s[0] = _9                             # <= 0x3fff (14 bits)
    }

    # Load s
    _10 = s[0]                            # <= 0x3fff (14 bits)

    # Reduce r fully
    _11 = _10 >> 13                       # <= 1 (1 bit)
    _12 = _10 & 0x1fff                    # <= 0x1fff (13 bits)
    _13 = _11 + _12                       # <= 0x2000 (14 bits)
    _14 = _13 + 1                         # <= 0x2001 (14 bits)
    _15 = _14 >> 13                       # <= 1 (1 bit)
    _16 = _13 + _15                       # <= 0x2001 (14 bits)
    _17 = _16 & 0x1fff                    # <= 0x1fff (13 bits)

    # Output r
    r[0] = _17                            # <= 0x1fff (13 bits)

    # 1 product, 6 sums, 0 differences, 4 shifts, 4 masks
    # The fullest word uses 28 of its 64 bits.
    # Agreed with slow arithmetic in 200 trials.

    """
}

test "a listing has just the repeats and names that its output depends on" {
  text = `
    modulus 2^5 - 1
    input x
    repeat 3 with spare = x * x, a = x {
      next spare = spare * a
      next a = a + 1
    }
    input y < 4
    repeat 9 with idle = a { next idle = idle^2 }
    repeat 25 with b = y { next b = b + a }
    output r = b
    `

  expect run_tool("- --word 16 --piece 8 --trials 5", input: text).stdout == """
    # Modulus: 2^5 - 1
    # Words: 16 bits, unsigned
    # Pieces: 8 bits, lowest first
    # Input x: 0 to 30
    # Input y: 0 to 3

    # Load x
    _0 = x[0]                             # <= 30 (5 bits)

    # Set a
    a[0] = _0                             # <= 63 (6 bits)

    repeat 3 \{

    # Load a
    _1 = a[0]                             # <= 63 (6 bits)

    # Work out the next a
    _2 = _1 + 1                           # <= 64 (7 bits)

    # Carry a
    _3 = _2 >> 5                          # <= 2 (2 bits)
    _4 = _2 & 31                          # <= 31 (5 bits)
    _5 = _3 + _4                          # <= 33 (6 bits)

    # Set a
    a[0] = _5                             # <= 63 (6 bits)
    }

    # Load a
    _6 = a[0]                             # <= 63 (6 bits)

    # Load y
    _7 = y[0]                             # <= 3 (2 bits)

    # Set b
    b[0] = _7                             # <= 63 (6 bits)

    repeat 25 \{

    # Load b
    _8 = b[0]                             # <= 63 (6 bits)

    # Work out the next b
    _9 = _6 + _8                          # <= 126 (7 bits)

    # Carry b
    _10 = _9 >> 5                         # <= 3 (2 bits)
    _11 = _9 & 31                         # <= 31 (5 bits)
    _12 = _10 + _11                       # <= 34 (6 bits)

    # Set b
    b[0] = _12                            # <= 63 (6 bits)
    }

    # Load b
    _13 = b[0]                            # <= 63 (6 bits)

    # Reduce r fully
    _14 = _13 >> 5                        # <= 1 (1 bit)
    _15 = _13 & 31                        # <= 31 (5 bits)
    _16 = _14 + _15                       # <= 32 (6 bits)
    _17 = _16 + 1                         # <= 33 (6 bits)
    _18 = _17 >> 5                        # <= 1 (1 bit)
    _19 = _16 + _18                       # <= 33 (6 bits)
    _20 = _19 & 31                        # <= 31 (5 bits)

    # Output r
    r[0] = _20                            # <= 31 (5 bits)

    # 0 products, 7 sums, 0 differences, 4 shifts, 4 masks
    # The fullest word uses 7 of its 16 bits.
    # Agreed with slow arithmetic in 5 trials, with repeats cut short after 20 rounds.

    """
}

// Outputs that are constants

// Returns the lines that give r, without their bounds.
fn pieces_of_r(options: Str, text: Str) -> List<Text> {
  lines =
    run_tool("- {options}", input: text).stdout.lines().map(line => "{line.cut('#').0.trim()}")
  lines.filter(line => line.starts_with("r["))
}

test "a Fermat test can have a fixed base" {
  expect pieces_of_r("-w 64 -p 26", "modulus 2^127 - 1 output r = 3^(modulus - 1)")
    == ["r[0] = 1", "r[1] = 0", "r[2] = 0", "r[3] = 0", "r[4] = 0"]
}

test "a Lucas-Lehmer test can be written out from its seed" {
  var text: Text = "modulus 2^31 - 1 let s0 = 4\n"
  for round in 1..=28 { text.add("let s{round} = s{round - 1} * s{round - 1} - 2\n") }
  expect pieces_of_r("-w 64 -p 31", text + "output r = s28 * s28 - 2") == ["r[0] = 0"]
}

test "a large constant can come before the modulus" {
  expect pieces_of_r("-w 32 -p 16", "let big = 5^2^40 modulus 2^31 - 1 output r = 7 - big")
    == ["r[0] = 0xf40b", "r[1] = 0x3379"]
}

// The last line

fn doubling(count: Str) -> Text {
  "modulus 2^61 - 1 input x repeat {count} with s = x \{ next s = s + s } output r = s"
}

test "the count changes no step, and the last line says if the trials stopped early" {
  twenty = run_tool("- -w 32 -p 13 --trials 3", input: doubling("20")).stdout
  expect twenty.ends_with("\n# Agreed with slow arithmetic in 3 trials.\n")
  for count in [1, 2, 21, 1_000_000_000] {
    ending = if count > 20 { "trials, with repeats cut short after 20 rounds." } else { "trials." }

    expect run_tool("- -w 32 -p 13 --trials 3", input: doubling("{count}")).stdout
      == twenty.replace("repeat 20 ", "repeat {count} ").replace("trials.", ending)
  }
}

test "a file with no input gets one trial, however many are asked for" {
  text = `modulus 2^31 - 1 repeat 29 with s = 4 { next s = s^2 - 2 } output r = s`
  one = run_tool("- --word 64 --piece 32 --trials 1", input: text)
  expect one.stdout.ends_with(" in 1 trial, with repeats cut short after 20 rounds.\n")
  for trials in ["", "--trials 2", "--trials 1000000000"] {
    expect run_tool("- --word 64 --piece 32 {trials}", input: text) == one
  }

  expect run_tool("- --word 64", input: "modulus 2^127 - 1 output r = 3^(modulus - 1)").stdout
    .ends_with("\n# Agreed with slow arithmetic in 1 trial.\n")
}

test "a file that declares an input gets every trial, even if it makes no difference" {
  for rest in ["input x output r = 4", "input x < 1 output r = x"] {
    expect run_tool("- --word 16 --trials 7", input: "modulus 251 {rest}").stdout
      .ends_with("\n# Agreed with slow arithmetic in 7 trials.\n")
  }
}
