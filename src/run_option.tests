// What the command prints with `--run`, and how `--set` gives its inputs.
import server/scenarios { CommandResult }
import ./main { run_tool, square }

with scenarios

test "--run prints each output in decimal, in the file's order" {
  text = """
    modulus 2^255 - 19
    input x, z
    let sum = (x + z)^2
    let difference = (x - z)^2
    let cross = sum - difference
    output x2 = sum * difference
    output z2 = cross * (difference + 121666 * cross)
    output minus = z - x
    """

  expect run_tool("- --word 32 --run --set x=9 --set z=1", input: text) == CommandResult {
    exit_code: 0,
    stdout: "x2 = 6400\nz2 = 157681440\n"
      + "minus = 57896044618658097711785492504343953926634992332820282019728792003956564819941\n",
  }

  expect run_tool("- -w 8 --run --set x=0xFa", input: square).stdout == "r = 1\n"
  expect run_tool("- -w 8 -p 5 --run --set x=1", input: square).exit_code == 1
}

test "--run reads a file with mixed line endings, and inputs above the modulus" {
  text = "\u{feff}modulus 2^255 - 19 # a comment ends here\rinput x, y < 2^256\r\n"
    + "output r = -3 * x + y\routput zero = y\r"
  settings = "--set x=0x{"f".repeat(64)} --set y=0x7{"f".repeat(61)}ed"
  command = "sums.formulas --word 64 --piece 51 --run {settings}"
  expect run_tool(command, files: [("sums.formulas", text.bytes)]) == CommandResult {
    exit_code: 0,
    stdout: "r = 57896044618658097711785492504343953926634992332820282019728792003956564819838\n"
      + "zero = 0\n",
  }
}

// Repeats

test "--run runs a whole Lucas-Lehmer test" {
  prime = `
    modulus 2^521 - 1
    repeat 521 - 2 with s = 4 {
      let square = s^2
      next s = square - 2
    }
    output residue = s
    `

  expect run_tool("- --word 64 --run", input: prime)
    == CommandResult { exit_code: 0, stdout: "residue = 0\n" }

  composite = `
    modulus 2^67 - 1
    input seed
    repeat 65 with s = seed { next s = s^2 - 2 }
    output residue = s
    `

  expect run_tool("- --word 32 --piece 16 --run --set seed=0x4", input: composite)
    == CommandResult { exit_code: 0, stdout: "residue = 44350645312365507266\n" }
}

test "--run swaps names" {
  text = `
    modulus 2^130 - 5
    input x, y
    repeat 1001 with a = x, b = y, c = 0 {
      next a = b
      next b = a
      next c = 3 * c + a - b
    }
    output total = c
    output first = a
    output second = b
    `

  x = "1361129467683753853853498429727072845818"
  expect run_tool("- --word 64 --run --set y=7 --set x={x}", input: text).stdout
    == "total = 1354931443079095042082196382463583932134\nfirst = 7\nsecond = {x}\n"
}

test "--run runs one repeat after another" {
  text = `
    modulus 2^31 - 1
    input with < 2^40
    repeat 100000 with repeat = 0 { next repeat = repeat + with }
    repeat 0 with t = repeat + 1 { next t = t * t }
    repeat 30 with u = t { next u = u^2 + repeat }
    output next = u
    output sum = repeat
    `

  expect run_tool("- --word 16 --run --set with=1099511627775", input: text).stdout
    == "next = 221073997\nsum = 51100000\n"
}

// Division

test "--run divides constants, and rounds nothing" {
  text = """
    modulus 2^13 - 1
    output a = 12 / 4
    output b = 1 / 2
    output c = 1 / -2
    output d = 2^10 / 2^3 * 3 / 4
    output e = 1 + 2 / 3 - 5 / 7 / 11
    """

  expect run_tool("- --word 16 --run", input: text)
    == CommandResult { exit_code: 0, stdout: "a = 3\nb = 4096\nc = 4095\nd = 96\ne = 6987\n" }
}

test "--run divides inputs" {
  text = """
    modulus 2^255 - 19
    input x
    let d = 121666
    output a = -121665 * x / d
    output b = x / 2 * 3
    output c = x / 2^3
    output back = x / -7 * -7
    """

  expect run_tool("- --word 32 --piece 16 --run --set x=9", input: text).stdout == """
    a = 44381130318734465529315289057071317072704063254487561048855109777990638452250
    b = 28948022309329048855892746252171976963317496166410141009864396001978282409988
    c = 21711016731996786641919559689128982722488122124807605757398297001483711807482
    back = 9

    """
}

test "an exponent, a modulus and a limit can be quotients" {
  euler = """
    modulus 2^127 - 1
    input u, v
    output half = (u + v) / 2
    output euler = u^((modulus - 1) / 2)
    """

  expect run_tool("- --word 64 --run --set u=3 --set v=4", input: euler).stdout == """
    half = 85070591730234615865843651857942052867
    euler = 170141183460469231731687303715884105726

    """

  tenth = "modulus (2^32 - 2) / 2 input k < 2^16 / 4 output r = k / 10"
  expect run_tool("- --word 32 --run --set k=16383", input: tenth)
    == CommandResult { exit_code: 0, stdout: "r = 214750003\n" }
  expect run_tool("- --word 32 --run --set k=16384", input: tenth).exit_code == 2
}

test "--run runs a Lucas sequence, which halves in each round" {
  text = `
    modulus 2^61 - 1
    repeat 600 / 2 with u = 0, v = 2 {
      next u = (u + v) / 2
      next v = (5 * u + v) / 2
    }
    output fibonacci = u
    output lucas = v
    `

  expect run_tool("- --word 64 --run", input: text) == CommandResult {
    exit_code: 0,
    stdout: "fibonacci = 1641491816935645186\nlucas = 39269010804036767\n",
  }
}

test "--run works out fractions and large constants from before the modulus" {
  text = `
    let half = 1 / 2
    let big = 7^2^40
    let spare = big / 11
    modulus 2^64 - 1
    input x
    repeat 4 with s = half { next s = s / (half * big) + x }
    output a = x / half
    output b = big / 7
    output c = 15 / 3
    output r = s
    `

  expect run_tool("- --word 32 --run --set x=0x123456789abcdef", input: text) == CommandResult {
    exit_code: 0,
    stdout: "a = 163971058432973790\nb = 1420534732964090233\nc = 5\nr = 12648249582755153438\n",
  }
}

// Setting the inputs

test "each input needs exactly one good --set" {
  text = "modulus 251 input x input unused <= 300 output r = x"
  malformed = "must be set to a number in decimal or 0x hex, after an ="
  for (settings, message) in [
    ("x=1", "\"unused\" has no value: give it one with --set"),
    ("x=1 --set unused=2 --set x=1", "\"x\" is set more than once"),
    ("x=1 --set unused=2 --set r=1", "\"r\" is set, but isn't an input"),
    ("x=251 --set unused=2", "\"x\" is set to a number that's outside its range"),
    ("x=250 --set unused=301", "\"unused\" is set to a number that's outside its range"),
  ] {
    expect run_tool("- -w 8 --run --set {settings}", input: text)
      == CommandResult { exit_code: 2, stderr: "widewords: {message}\n" }
  }

  for setting in ["x", "x=", "x=0x", "x=-1", "x=+1", "x=1_0", "x=2^3", "x=1=1", "x=ff"] {
    expect run_tool("- -w 8 -p 5 --run --set {setting}", input: square)
      == CommandResult { exit_code: 2, stderr: "widewords: \"x\" {malformed}\n" }
  }

  expect run_tool("- -w 8 --run --set unused=300 --set x=250", input: text).stdout == "r = 250\n"
}

test "a limit is for every input in its list" {
  text = "modulus 2^13 - 1\ninput x, k < 16\noutput r = x * k\n"
  expect run_tool("- --word 16 --run --set x=16 --set k=1", input: text) == CommandResult {
    exit_code: 2,
    stderr: "widewords: \"x\" is set to a number that's outside its range\n",
  }
}

test "--set is refused without --run" {
  result = run_tool("- -w 8 --set x=1", input: square)
  expect result.exit_code == 2 and result.stdout == ""
  expect result.stderr.contains("--set needs --run")
}
