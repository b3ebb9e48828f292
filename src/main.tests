// These tests run the real main on a simulated machine.
import big
import server/scenarios { CommandResult }

with scenarios

pub const square = "modulus 251\ninput x\noutput r = x * x\n"

// Runs the command once, on a machine that has just these files.
pub fn run_tool(arguments: Str, input: [u8] = [], files: [(Str, [u8])] = []) -> CommandResult {
  var result = CommandResult {}
  scenarios.run(main, autostart: false, files: files, () => {
    result = scenarios.run_command(arguments, input)
  })

  result
}

test "prints the routine with its bounds" {
  text = "modulus 251 input x < 100 input y < 4 output r = x * y"
  expect run_tool("- --word 16 --piece 8", input: text).stdout == """
    # Modulus: 2^8 - 5
    # Words: 16 bits, unsigned
    # Pieces: 8 bits, lowest first
    # Input x: 0 to 99
    # Input y: 0 to 3

    # Load x
    _0 = x[0]                             # <= 99 (7 bits)

    # Load y
    _1 = y[0]                             # <= 3 (2 bits)

    # Work out r
    _2 = _0 * _1                          # <= 297 (9 bits)

    # Reduce r fully
    _3 = _2 + 5                           # <= 302 (9 bits)
    _4 = _3 >> 8                          # <= 1 (1 bit)
    _5 = _4 * 5                           # <= 5 (3 bits)
    _6 = _2 + _5                          # <= 302 (9 bits)
    _7 = _6 & 255                         # <= 255 (8 bits)

    # Output r
    r[0] = _7                             # <= 255 (8 bits)

    # 2 products, 2 sums, 0 differences, 1 shift, 1 mask
    # The fullest word uses 9 of its 16 bits.
    # Agreed with slow arithmetic in 200 trials.

    """
}

test "each output is printed with its own pieces" {
  text = "modulus 251 input x, y < 128 output a = x output b = y output c = 18"
  expect run_tool("- -w 16 -p 4 --trials 1", input: text).stdout == """
    # Modulus: 2^8 - 5
    # Words: 16 bits, unsigned
    # Pieces: 4 bits, lowest first
    # Input x: 0 to 127
    # Input y: 0 to 127

    # Load x
    _0 = x[0]                             # <= 15 (4 bits)
    _1 = x[1]                             # <= 7 (3 bits)

    # Load y
    _2 = y[0]                             # <= 15 (4 bits)
    _3 = y[1]                             # <= 7 (3 bits)

    # Output a
    a[0] = _0                             # <= 15 (4 bits)
    a[1] = _1                             # <= 7 (3 bits)

    # Output b
    b[0] = _2                             # <= 15 (4 bits)
    b[1] = _3                             # <= 7 (3 bits)

    # Output c
    c[0] = 2                              # <= 2 (2 bits)
    c[1] = 1                              # <= 1 (1 bit)

    # 0 products, 0 sums, 0 differences, 0 shifts, 0 masks
    # The fullest word uses 4 of its 16 bits.
    # Agreed with slow arithmetic in 1 trial.

    """
}

test "a heading is printed only above the steps that it's for" {
  text = "modulus 251 input z, x < 9 let unused = z * x output a = 9 - x output b = x * x"
  sections = run_tool("- -w 16 -p 8", input: text).stdout.split_text("\n\n").list()
  expect sections[1..sections.size - 1].map(section => section.cut('=').0) == [
    "# Load x\n_0 ",
    "# Work out a\n_1 ",
    "# Work out b\n_3 ",
    "# Reduce a fully\n_4 ",
    "# Output a\na[0] ",
    "# Output b\nb[0] ",
  ]
}

test "a formula can divide by three" {
  text = "modulus 2^31 - 1 input x output r = x * 3^(modulus - 2)"
  expect run_tool("- --word 64 --piece 31", input: text).stdout == """
    # Modulus: 2^31 - 1
    # Words: 64 bits, unsigned
    # Pieces: 31 bits, lowest first
    # Input x: 0 to 0x7ffffffe

    # Load x
    _0 = x[0]                             # <= 0x7ffffffe (31 bits)

    # Work out r
    _1 = _0 * 0x55555555                  # <= 0x2aaaaaa9d5555556 (62 bits)

    # Reduce r fully
    _2 = _1 >> 31                         # <= 0x55555553 (31 bits)
    _3 = _1 & 0x7fffffff                  # <= 0x7fffffff (31 bits)
    _4 = _2 + _3                          # <= 0xd5555552 (32 bits)
    _5 = _4 + 1                           # <= 0xd5555553 (32 bits)
    _6 = _5 >> 31                         # <= 1 (1 bit)
    _7 = _4 + _6                          # <= 0xd5555553 (32 bits)
    _8 = _7 & 0x7fffffff                  # <= 0x7fffffff (31 bits)

    # Output r
    r[0] = _8                             # <= 0x7fffffff (31 bits)

    # 1 product, 3 sums, 0 differences, 2 shifts, 2 masks
    # The fullest word uses 62 of its 64 bits.
    # Agreed with slow arithmetic in 200 trials.

    """
}

// Returns the lines that give r, without their bounds.
fn pieces_of_r(options: Str, text: Str) -> List<Text> {
  lines =
    run_tool("- {options}", input: text).stdout.lines().map(line => "{line.cut('#').0.trim()}")
  lines.filter(line => line.starts_with("r["))
}

test "a Fermat test can have a fixed base" {
  expect pieces_of_r("-w 64 -p 26", "modulus 2^127 - 1 output r = 3^(modulus - 1)")
    == ["r[0] = 1", "r[1] = 0", "r[2] = 0", "r[3] = 0", "r[4] = 0"]
}

test "a Lucas-Lehmer test can be written out from its seed" {
  var text: Text = "modulus 2^31 - 1 let s0 = 4\n"
  for round in 1..=28 { text.add("let s{round} = s{round - 1} * s{round - 1} - 2\n") }
  expect pieces_of_r("-w 64 -p 31", text + "output r = s28 * s28 - 2") == ["r[0] = 0"]
}

test "a large constant can come before the modulus" {
  expect pieces_of_r("-w 32 -p 16", "let big = 5^2^40 modulus 2^31 - 1 output r = 7 - big")
    == ["r[0] = 0xf40b", "r[1] = 0x3379"]
}

test "a piece size that can't work is refused, and nothing is printed" {
  expect run_tool("- -w 8 -p 5", input: square) == CommandResult {
    exit_code: 1,
    stderr: "widewords: 5-bit pieces can't work in 8-bit words: a step could need 10 bits. "
      + "Try --piece 4 or less, or leave it out\n",
  }
}

test "the piece size is chosen if it's left out" {
  expect run_tool("- -w 64", input: square) == run_tool("- -w 64 -p 8", input: square)
  expect run_tool("- -w 2", input: square).stdout.contains("# Pieces: 1 bit,")
}

test "the help says that only some piece sizes are tried" {
  help = run_tool("--help").stdout.words().list().join(" ")
  expect help.contains("the one with the fewest steps of the sizes tried")
}

test "a modulus just short of three quarters of a power of two is refused" {
  expect run_tool("- -w 64", input: "modulus 3 * 2^300 - 1 input x output r = x * x")
    == CommandResult {
      exit_code: 2,
      stderr: "widewords: -:1:9: the modulus must be just under a power of two: "
        + "at least three quarters of it\n",
    }
}

test "bad input exits with 2" {
  expect run_tool("typo -w 8 -p 4", files: [("typo", "modulus 251\ninput 1".bytes)])
    == CommandResult { exit_code: 2, stderr: "widewords: typo:2:7: expected a name\n" }
  expect run_tool("lost -w 8 -p 4")
    == CommandResult { exit_code: 2, stderr: "widewords: lost: no such file or folder\n" }

  expect run_tool("- -w 64", input: "modulus 2^127 - 1\nlet most = 3^modulus\ninput x <= most")
    == CommandResult {
      exit_code: 2,
      stderr: "widewords: -:3:12: most is too large for an input's limit\n",
    }

  expect run_tool("binary -w 8 -p 4", files: [("binary", [u8(0xff)])])
    == CommandResult { exit_code: 2, stderr: "widewords: binary: not UTF-8\n" }
  for options in [
    "-p 4",
    "-w 1 -p 1",
    "-w 8 -p 0",
    "-w 16777217",
    "-w 8 -p 16777217",
    "-w 8 -p 4 --trials 0",
  ] {
    expect run_tool("- {options}", input: square).exit_code == 2
  }
}

test "--run prints each output in decimal, in the file's order" {
  text = """
    modulus 2^255 - 19
    input x, z
    let sum = (x + z)^2
    let difference = (x - z)^2
    let cross = sum - difference
    output x2 = sum * difference
    output z2 = cross * (difference + 121666 * cross)
    output minus = z - x
    """

  expect run_tool("- --word 32 --run --set x=9 --set z=1", input: text) == CommandResult {
    exit_code: 0,
    stdout: "x2 = 6400\nz2 = 157681440\n"
      + "minus = 57896044618658097711785492504343953926634992332820282019728792003956564819941\n",
  }

  expect run_tool("- -w 8 --run --set x=0xFa", input: square).stdout == "r = 1\n"
  expect run_tool("- -w 8 -p 5 --run --set x=1", input: square).exit_code == 1
}

test "a round is listed once, between the lines that set its names" {
  text = `modulus 3 input x repeat 7 with a = x, b = 1 { next a = b next b = a + a } output r = b`
  expect run_tool("- -w 8 -p 3", input: text).stdout == """
    # Modulus: 2^2 - 1
    # Words: 8 bits, unsigned
    # Pieces: 3 bits, lowest first
    # Input x: 0 to 2

    # Load x
    _0 = x[0]                             # <= 2 (2 bits)

    # Set a
    a[0] = _0                             # <= 7 (3 bits)

    # Set b
    b[0] = 1                              # <= 7 (3 bits)

    repeat 7 \{

    # Load a
    _1 = a[0]                             # <= 7 (3 bits)

    # Load b
    _2 = b[0]                             # <= 7 (3 bits)

    # Work out the next b
    _3 = _1 + _1                          # <= 14 (4 bits)

    # Carry b
    _4 = _3 >> 2                          # <= 3 (2 bits)
    _5 = _3 & 3                           # <= 3 (2 bits)
    _6 = _4 + _5                          # <= 6 (3 bits)

    # Set a
    a[0] = _2                             # <= 7 (3 bits)

    # Set b
    b[0] = _6                             # <= 7 (3 bits)
    }

    # Load b
    _7 = b[0]                             # <= 7 (3 bits)

    # Reduce r fully
    _8 = _7 >> 2                          # <= 1 (1 bit)
    _9 = _7 & 3                           # <= 3 (2 bits)
    _10 = _8 + _9                         # <= 4 (3 bits)
    _11 = _10 + 1                         # <= 5 (3 bits)
    _12 = _11 >> 2                        # <= 1 (1 bit)
    _13 = _10 + _12                       # <= 5 (3 bits)
    _14 = _13 & 3                         # <= 3 (2 bits)

    # Output r
    r[0] = _14                            # <= 3 (2 bits)

    # 0 products, 5 sums, 0 differences, 3 shifts, 3 masks
    # The fullest word uses 4 of its 8 bits.
    # Agreed with slow arithmetic in 200 trials.

    """
}

test "a squaring is listed between its braces, after s is set" {
  text = `modulus 2^13 - 1 input x repeat 11 with s = x { next s = s^2 - 2 } output r = s`
  expect run_tool("- --word 64 --piece 16", input: text).stdout == """
    # Modulus: 2^13 - 1
    # Words: 64 bits, unsigned
    # Pieces: 16 bits, lowest first
    # Input x: 0 to 0x1ffe

    # Load x
    _0 = x[0]                             # <= 0x1ffe (13 bits)

    # Set s
    s[0] = _0                             # <= 0x3fff (14 bits)

    repeat 11 \{

    # Load s
    _1 = s[0]                             # <= 0x3fff (14 bits)

    # Work out the next s
    _2 = _1 * _1                          # <= 0xfff8001 (28 bits)
    _3 = _2 + 0x1ffd                      # <= 0xfff9ffe (28 bits)

    # Carry s
    _4 = _3 >> 13                         # <= 0x7ffc (15 bits)
    _5 = _3 & 0x1fff                      # <= 0x1fff (13 bits)
    _6 = _4 + _5                          # <= 0x9ffb (16 bits)
    _7 = _6 >> 13                         # <= 4 (3 bits)
    _8 = _6 & 0x1fff                      # <= 0x1fff (13 bits)
    _9 = _7 + _8                          # <= 0x2003 (14 bits)

    # Set s
    s[0] = _9                             # <= 0x3fff (14 bits)
    }

    # Load s
    _10 = s[0]                            # <= 0x3fff (14 bits)

    # Reduce r fully
    _11 = _10 >> 13                       # <= 1 (1 bit)
    _12 = _10 & 0x1fff                    # <= 0x1fff (13 bits)
    _13 = _11 + _12                       # <= 0x2000 (14 bits)
    _14 = _13 + 1                         # <= 0x2001 (14 bits)
    _15 = _14 >> 13                       # <= 1 (1 bit)
    _16 = _13 + _15                       # <= 0x2001 (14 bits)
    _17 = _16 & 0x1fff                    # <= 0x1fff (13 bits)

    # Output r
    r[0] = _17                            # <= 0x1fff (13 bits)

    # 1 product, 6 sums, 0 differences, 4 shifts, 4 masks
    # The fullest word uses 28 of its 64 bits.
    # Agreed with slow arithmetic in 200 trials.

    """
}

fn doubling(count: Str) -> Text {
  "modulus 2^61 - 1 input x repeat {count} with s = x \{ next s = s + s } output r = s"
}

test "the count changes no step, and the last line says if the trials stopped early" {
  twenty = run_tool("- -w 32 -p 13 --trials 3", input: doubling("20")).stdout
  expect twenty.ends_with("\n# Agreed with slow arithmetic in 3 trials.\n")
  for count in [1, 2, 21, 1_000_000_000] {
    ending = if count > 20 { "trials, with repeats cut short after 20 rounds." } else { "trials." }

    expect run_tool("- -w 32 -p 13 --trials 3", input: doubling("{count}")).stdout
      == twenty.replace("repeat 20 ", "repeat {count} ").replace("trials.", ending)
  }
}

test "a file with no input gets one trial, however many are asked for" {
  text = `modulus 2^31 - 1 repeat 29 with s = 4 { next s = s^2 - 2 } output r = s`
  one = run_tool("- --word 64 --piece 32 --trials 1", input: text)
  expect one.stdout.ends_with(" in 1 trial, with repeats cut short after 20 rounds.\n")
  for trials in ["", "--trials 2", "--trials 1000000000"] {
    expect run_tool("- --word 64 --piece 32 {trials}", input: text) == one
  }

  expect run_tool("- --word 64", input: "modulus 2^127 - 1 output r = 3^(modulus - 1)").stdout
    .ends_with("\n# Agreed with slow arithmetic in 1 trial.\n")
}

test "a file that declares an input gets every trial, even if it makes no difference" {
  for rest in ["input x output r = 4", "input x < 1 output r = x"] {
    expect run_tool("- --word 16 --trials 7", input: "modulus 251 {rest}").stdout
      .ends_with("\n# Agreed with slow arithmetic in 7 trials.\n")
  }
}

test "a repeat or a name that no output depends on changes nothing" {
  // A product would get this piece size refused, and this power would be too long.
  start = "modulus 2^127 - 1 input x let t = x + x"
  plain = `repeat 5 with s = t { next s = s + t }`
  for cluttered in [
    `repeat 5 with u = t * t, s = t { let v = s * u next u = v^2^2^20 next s = s + t }`,
    `repeat 10^9 with u = t { next u = u * t }` + plain + `repeat 10^9 with v = s { next v = u }`,
    `repeat 0 with u = t { next u = u * t } repeat 5 with s = u { next s = s + u }`,
  ] {
    for options in ["-p 51 --trials 3", "--trials 3", "--run --set x=5"] {
      expected = run_tool("- -w 64 {options}", input: "{start} {plain} output r = s")
      text = "{start} {cluttered} output r = s"
      expect expected.exit_code == 0 and run_tool("- -w 64 {options}", input: text) == expected
    }
  }
}

test "spare powers are left alone, and a spare division is still refused" {
  spares = `
    let spare = x^2^2^24
    repeat 5 with s = x^2^2^24 { next s = s^2 }
    repeat 0 with t = x { next t = t^2^2^24 }
    `

  (start, end) = ("modulus 2^13 - 1 input x", "output r = x^2 - 2")
  command = "- --word 64 --piece 16 --trials 1000"
  plain = run_tool(command, input: "{start} {end}")
  expect plain.stdout.ends_with("\n# Agreed with slow arithmetic in 1,000 trials.\n")
  expect run_tool(command, input: "{start} {spares} {end}") == plain

  expect run_tool(command, input: "{start}\nlet spare = x / (2 * modulus) {end}") == CommandResult {
    exit_code: 2,
    stderr: "widewords: -:2:17: can't divide by a number that is a multiple of the modulus\n",
  }
}

test "--run runs a whole Lucas-Lehmer test" {
  prime = `
    modulus 2^521 - 1
    repeat 521 - 2 with s = 4 {
      let square = s^2
      next s = square - 2
    }
    output residue = s
    `

  expect run_tool("- --word 64 --run", input: prime)
    == CommandResult { exit_code: 0, stdout: "residue = 0\n" }

  composite = `
    modulus 2^67 - 1
    input seed
    repeat 65 with s = seed { next s = s^2 - 2 }
    output residue = s
    `

  expect run_tool("- --word 32 --piece 16 --run --set seed=0x4", input: composite)
    == CommandResult { exit_code: 0, stdout: "residue = 44350645312365507266\n" }
}

test "--run swaps names" {
  text = `
    modulus 2^130 - 5
    input x, y
    repeat 1001 with a = x, b = y, c = 0 {
      next a = b
      next b = a
      next c = 3 * c + a - b
    }
    output total = c
    output first = a
    output second = b
    `

  x = "1361129467683753853853498429727072845818"
  expect run_tool("- --word 64 --run --set y=7 --set x={x}", input: text).stdout
    == "total = 1354931443079095042082196382463583932134\nfirst = 7\nsecond = {x}\n"
}

test "--run runs one repeat after another" {
  text = `
    modulus 2^31 - 1
    input with < 2^40
    repeat 100000 with repeat = 0 { next repeat = repeat + with }
    repeat 0 with t = repeat + 1 { next t = t * t }
    repeat 30 with u = t { next u = u^2 + repeat }
    output next = u
    output sum = repeat
    `

  expect run_tool("- --word 16 --run --set with=1099511627775", input: text).stdout
    == "next = 221073997\nsum = 51100000\n"
}

test "a bad count, a name that's gone and a seed that's too large exit with 2" {
  start = "modulus 2^127 - 1\ninput x\n"
  for (options, rest, message) in [
    (
      "",
      `repeat 3^modulus with s = x { next s = s^2 }`,
      "-:3:10: this power is too large for a count",
    ),
    (
      "",
      "repeat 5 with s = x \{\n  let square = s^2\n  next s = square - 2\n}\noutput r = square",
      "-:7:12: square isn't defined",
    ),
    (
      "--run --set seed=8191 --set x=0",
      `input seed < 8191 repeat 11 with s = seed { next s = s^2 - 2 } output residue = s`,
      `"seed" is set to a number that's outside its range`,
    ),
  ] {
    expect run_tool("- --word 64 {options}", input: start + rest)
      == CommandResult { exit_code: 2, stderr: "widewords: {message}\n" }
  }
}

test "--run divides constants, and rounds nothing" {
  text = """
    modulus 2^13 - 1
    output a = 12 / 4
    output b = 1 / 2
    output c = 1 / -2
    output d = 2^10 / 2^3 * 3 / 4
    output e = 1 + 2 / 3 - 5 / 7 / 11
    """

  expect run_tool("- --word 16 --run", input: text)
    == CommandResult { exit_code: 0, stdout: "a = 3\nb = 4096\nc = 4095\nd = 96\ne = 6987\n" }
}

test "--run divides inputs" {
  text = """
    modulus 2^255 - 19
    input x
    let d = 121666
    output a = -121665 * x / d
    output b = x / 2 * 3
    output c = x / 2^3
    output back = x / -7 * -7
    """

  expect run_tool("- --word 32 --piece 16 --run --set x=9", input: text).stdout == """
    a = 44381130318734465529315289057071317072704063254487561048855109777990638452250
    b = 28948022309329048855892746252171976963317496166410141009864396001978282409988
    c = 21711016731996786641919559689128982722488122124807605757398297001483711807482
    back = 9

    """
}

test "an exponent, a modulus and a limit can be quotients" {
  euler = """
    modulus 2^127 - 1
    input u, v
    output half = (u + v) / 2
    output euler = u^((modulus - 1) / 2)
    """

  expect run_tool("- --word 64 --run --set u=3 --set v=4", input: euler).stdout == """
    half = 85070591730234615865843651857942052867
    euler = 170141183460469231731687303715884105726

    """

  tenth = "modulus (2^32 - 2) / 2 input k < 2^16 / 4 output r = k / 10"
  expect run_tool("- --word 32 --run --set k=16383", input: tenth)
    == CommandResult { exit_code: 0, stdout: "r = 214750003\n" }
  expect run_tool("- --word 32 --run --set k=16384", input: tenth).exit_code == 2
}

test "--run runs a Lucas sequence, which halves in each round" {
  text = `
    modulus 2^61 - 1
    repeat 600 / 2 with u = 0, v = 2 {
      next u = (u + v) / 2
      next v = (5 * u + v) / 2
    }
    output fibonacci = u
    output lucas = v
    `

  expect run_tool("- --word 64 --run", input: text) == CommandResult {
    exit_code: 0,
    stdout: "fibonacci = 1641491816935645186\nlucas = 39269010804036767\n",
  }
}

test "a division that can't be done exits with 2, and says where and why" {
  for (rest, message) in [
    ("input x\nlet zero = 3 - 3\noutput r = x / zero", "4:16: can't divide by zero"),
    ("input x, y\noutput r = x / y", "3:16: a divisor can't depend on an input"),
    (
      "input x\nrepeat 5 with s = 2 \{\n  next s = x / s\n}\noutput r = s",
      "4:16: a divisor can't depend on an input or a with name",
    ),
    (
      "input x\noutput r = x / modulus",
      "3:16: can't divide by a number that is a multiple of the modulus",
    ),
    (
      "input x\noutput r = x^(modulus / 2)",
      "3:25: this quotient has a fraction in it, so it can't be used for an exponent",
    ),
  ] {
    expect run_tool("- --word 64", input: "modulus 2^127 - 1\n{rest}")
      == CommandResult { exit_code: 2, stderr: "widewords: -:{message}\n" }
  }
}

test "a refused division says if what's divided was too large to work out" {
  quotient = "\noutput r = (2^modulus - 2) / modulus"
  expect run_tool("- --word 64 --run", input: "modulus 2^13 - 1{quotient}").stdout == "r = 1260\n"
  expect run_tool("- --word 64", input: "modulus 2^31 - 1{quotient}") == CommandResult {
    exit_code: 2,
    stderr: "widewords: -:2:30: can't divide by a number that is a multiple of the modulus, "
      + "and what's divided is too large to work out exactly\n",
  }
}

test "each input needs exactly one good --set" {
  text = "modulus 251 input x input unused <= 300 output r = x"
  malformed = "must be set to a number in decimal or 0x hex, after an ="
  for (settings, message) in [
    ("x=1", "\"unused\" has no value: give it one with --set"),
    ("x=1 --set unused=2 --set x=1", "\"x\" is set more than once"),
    ("x=1 --set unused=2 --set r=1", "\"r\" is set, but isn't an input"),
    ("x=251 --set unused=2", "\"x\" is set to a number that's outside its range"),
    ("x=250 --set unused=301", "\"unused\" is set to a number that's outside its range"),
  ] {
    expect run_tool("- -w 8 --run --set {settings}", input: text)
      == CommandResult { exit_code: 2, stderr: "widewords: {message}\n" }
  }

  for setting in ["x", "x=", "x=0x", "x=-1", "x=+1", "x=1_0", "x=2^3", "x=1=1", "x=ff"] {
    expect run_tool("- -w 8 -p 5 --run --set {setting}", input: square)
      == CommandResult { exit_code: 2, stderr: "widewords: \"x\" {malformed}\n" }
  }

  expect run_tool("- -w 8 --run --set unused=300 --set x=250", input: text).stdout == "r = 250\n"
}

test "--set is refused without --run" {
  result = run_tool("- -w 8 --set x=1", input: square)
  expect result.exit_code == 2 and result.stdout == ""
  expect result.stderr.contains("--set needs --run")
}

test "a listing has just the repeats and names that its output depends on" {
  text = `
    modulus 2^5 - 1
    input x
    repeat 3 with spare = x * x, a = x {
      next spare = spare * a
      next a = a + 1
    }
    input y < 4
    repeat 9 with idle = a { next idle = idle^2 }
    repeat 25 with b = y { next b = b + a }
    output r = b
    `

  expect run_tool("- --word 16 --piece 8 --trials 5", input: text).stdout == """
    # Modulus: 2^5 - 1
    # Words: 16 bits, unsigned
    # Pieces: 8 bits, lowest first
    # Input x: 0 to 30
    # Input y: 0 to 3

    # Load x
    _0 = x[0]                             # <= 30 (5 bits)

    # Set a
    a[0] = _0                             # <= 63 (6 bits)

    repeat 3 \{

    # Load a
    _1 = a[0]                             # <= 63 (6 bits)

    # Work out the next a
    _2 = _1 + 1                           # <= 64 (7 bits)

    # Carry a
    _3 = _2 >> 5                          # <= 2 (2 bits)
    _4 = _2 & 31                          # <= 31 (5 bits)
    _5 = _3 + _4                          # <= 33 (6 bits)

    # Set a
    a[0] = _5                             # <= 63 (6 bits)
    }

    # Load a
    _6 = a[0]                             # <= 63 (6 bits)

    # Load y
    _7 = y[0]                             # <= 3 (2 bits)

    # Set b
    b[0] = _7                             # <= 63 (6 bits)

    repeat 25 \{

    # Load b
    _8 = b[0]                             # <= 63 (6 bits)

    # Work out the next b
    _9 = _6 + _8                          # <= 126 (7 bits)

    # Carry b
    _10 = _9 >> 5                         # <= 3 (2 bits)
    _11 = _9 & 31                         # <= 31 (5 bits)
    _12 = _10 + _11                       # <= 34 (6 bits)

    # Set b
    b[0] = _12                            # <= 63 (6 bits)
    }

    # Load b
    _13 = b[0]                            # <= 63 (6 bits)

    # Reduce r fully
    _14 = _13 >> 5                        # <= 1 (1 bit)
    _15 = _13 & 31                        # <= 31 (5 bits)
    _16 = _14 + _15                       # <= 32 (6 bits)
    _17 = _16 + 1                         # <= 33 (6 bits)
    _18 = _17 >> 5                        # <= 1 (1 bit)
    _19 = _16 + _18                       # <= 33 (6 bits)
    _20 = _19 & 31                        # <= 31 (5 bits)

    # Output r
    r[0] = _20                            # <= 31 (5 bits)

    # 0 products, 7 sums, 0 differences, 4 shifts, 4 masks
    # The fullest word uses 7 of its 16 bits.
    # Agreed with slow arithmetic in 5 trials, with repeats cut short after 20 rounds.

    """
}

test "--run works out fractions and large constants from before the modulus" {
  text = `
    let half = 1 / 2
    let big = 7^2^40
    let spare = big / 11
    modulus 2^64 - 1
    input x
    repeat 4 with s = half { next s = s / (half * big) + x }
    output a = x / half
    output b = big / 7
    output c = 15 / 3
    output r = s
    `

  expect run_tool("- --word 32 --run --set x=0x123456789abcdef", input: text) == CommandResult {
    exit_code: 0,
    stdout: "a = 163971058432973790\nb = 1420534732964090233\nc = 5\nr = 12648249582755153438\n",
  }
}

test "--run reads a file with mixed line endings, and inputs above the modulus" {
  text = "\u{feff}modulus 2^255 - 19 # a comment ends here\rinput x, y < 2^256\r\n"
    + "output r = -3 * x + y\routput zero = y\r"
  settings = "--set x=0x{"f".repeat(64)} --set y=0x7{"f".repeat(61)}ed"
  command = "sums.formulas --word 64 --piece 51 --run {settings}"
  expect run_tool(command, files: [("sums.formulas", text.bytes)]) == CommandResult {
    exit_code: 0,
    stdout: "r = 57896044618658097711785492504343953926634992332820282019728792003956564819838\n"
      + "zero = 0\n",
  }
}

test "a product is refused with pieces of one bit over half a word" {
  text = "modulus 2^255 - 19\ninput x, y\noutput r = x * y\n"
  expect run_tool("- --word 64 --piece 33", input: text) == CommandResult {
    exit_code: 1,
    stderr: "widewords: 33-bit pieces can't work in 64-bit words: a step could need 66 bits. "
      + "Try --piece 32 or less, or leave it out\n",
  }
}

test "a limit is for every input in its list" {
  text = "modulus 2^13 - 1\ninput x, k < 16\noutput r = x * k\n"
  expect run_tool("- --word 16 --run --set x=16 --set k=1", input: text) == CommandResult {
    exit_code: 2,
    stderr: "widewords: \"x\" is set to a number that's outside its range\n",
  }
}

test "only a whole quotient of exact constants gets past a shared factor, or into an exponent" {
  for (text, message) in [
    (
      "modulus 2^8 - 2\ninput x\noutput a = 12 / 4\noutput r = 2 * x / 2\n",
      "4:20: can't divide by a number that shares a factor with the modulus",
    ),
    (
      "modulus 2^13 - 1\ninput x\noutput r = x^(7 / 2 * 4)\n",
      "3:19: this quotient has a fraction in it, so it can't be used for an exponent",
    ),
  ] {
    expect run_tool("- --word 16", input: text)
      == CommandResult { exit_code: 2, stderr: "widewords: -:{message}\n" }
  }
}

test "any other mistake is reported before a shared factor" {
  text = "modulus 2^8 - 2\ninput x\nlet half = x / 2\noutput r = x + y\n"
  expect run_tool("- --word 16", input: text)
    == CommandResult { exit_code: 2, stderr: "widewords: -:4:16: y isn't defined\n" }
}

test "a reader that goes away ends the tool with 141" {
  scenarios.run(main, autostart: false, files: [("square", square.bytes)], () => {
    process = scenarios.start_command("square -w 8 -p 4")
    process.close_output()
    expect process.wait_for_exit(1m) == 141
  })
}

test "a disagreement is reported with its inputs" {
  source = parser.parse("modulus 251 input x output r = x")
  disagreement = trials.Disagreement { inputs: [big.Nat.from_u64(7)], fault: :wrong_output("r") }
  expect describe(source, disagreement)
    == "this is a bug in widewords: r isn't what slow arithmetic gives, with x = 7"
  expect describe(source, trials.Disagreement { ..disagreement, fault: :overflow(3) })
    == "this is a bug in widewords: step 3 left its bounds, with x = 7"
  expect describe(source, trials.Disagreement { ..disagreement, fault: :out_of_order(1) })
    == "this is a bug in widewords: the lines are out of order at step 1, with x = 7"
}
