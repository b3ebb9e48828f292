// The message and the exit code for each thing that the command refuses.
import server/scenarios { CommandResult }
import ./main { run_tool, square }

with scenarios

// Piece sizes

test "a piece size that can't work is refused, and nothing is printed" {
  expect run_tool("- -w 8 -p 5", input: square) == CommandResult {
    exit_code: 1,
    stderr: "widewords: 5-bit pieces can't work in 8-bit words: a step could need 10 bits. "
      + "Try --piece 4 or less, or leave it out\n",
  }
}

test "a product is refused with pieces of one bit over half a word" {
  text = "modulus 2^255 - 19\ninput x, y\noutput r = x * y\n"
  expect run_tool("- --word 64 --piece 33", input: text) == CommandResult {
    exit_code: 1,
    stderr: "widewords: 33-bit pieces can't work in 64-bit words: a step could need 66 bits. "
      + "Try --piece 32 or less, or leave it out\n",
  }
}

// Files and options

test "bad input exits with 2" {
  expect run_tool("typo -w 8 -p 4", files: [("typo", "modulus 251\ninput 1".bytes)])
    == CommandResult { exit_code: 2, stderr: "widewords: typo:2:7: expected a name\n" }
  expect run_tool("lost -w 8 -p 4")
    == CommandResult { exit_code: 2, stderr: "widewords: lost: no such file or folder\n" }

  expect run_tool("- -w 64", input: "modulus 2^127 - 1\nlet most = 3^modulus\ninput x <= most")
    == CommandResult {
      exit_code: 2,
      stderr: "widewords: -:3:12: most is too large for an input's limit\n",
    }

  expect run_tool("binary -w 8 -p 4", files: [("binary", [u8(0xff)])])
    == CommandResult { exit_code: 2, stderr: "widewords: binary: not UTF-8\n" }
  for options in [
    "-p 4",
    "-w 1 -p 1",
    "-w 8 -p 0",
    "-w 16777217",
    "-w 8 -p 16777217",
    "-w 8 -p 4 --trials 0",
  ] {
    expect run_tool("- {options}", input: square).exit_code == 2
  }
}

test "a modulus just short of three quarters of a power of two is refused" {
  expect run_tool("- -w 64", input: "modulus 3 * 2^300 - 1 input x output r = x * x")
    == CommandResult {
      exit_code: 2,
      stderr: "widewords: -:1:9: the modulus must be just under a power of two: "
        + "at least three quarters of it\n",
    }
}

test "a bad count, a name that's gone and a seed that's too large exit with 2" {
  start = "modulus 2^127 - 1\ninput x\n"
  for (options, rest, message) in [
    (
      "",
      `repeat 3^modulus with s = x { next s = s^2 }`,
      "-:3:10: this power is too large for a count",
    ),
    (
      "",
      "repeat 5 with s = x \{\n  let square = s^2\n  next s = square - 2\n}\noutput r = square",
      "-:7:12: square isn't defined",
    ),
    (
      "--run --set seed=8191 --set x=0",
      `input seed < 8191 repeat 11 with s = seed { next s = s^2 - 2 } output residue = s`,
      `"seed" is set to a number that's outside its range`,
    ),
  ] {
    expect run_tool("- --word 64 {options}", input: start + rest)
      == CommandResult { exit_code: 2, stderr: "widewords: {message}\n" }
  }
}

// Divisions

test "a division that can't be done exits with 2, and says where and why" {
  for (rest, message) in [
    ("input x\nlet zero = 3 - 3\noutput r = x / zero", "4:16: can't divide by zero"),
    ("input x, y\noutput r = x / y", "3:16: a divisor can't depend on an input"),
    (
      "input x\nrepeat 5 with s = 2 \{\n  next s = x / s\n}\noutput r = s",
      "4:16: a divisor can't depend on an input or a with name",
    ),
    (
      "input x\noutput r = x / modulus",
      "3:16: can't divide by a number that is a multiple of the modulus",
    ),
    (
      "input x\noutput r = x^(modulus / 2)",
      "3:25: this quotient has a fraction in it, so it can't be used for an exponent",
    ),
  ] {
    expect run_tool("- --word 64", input: "modulus 2^127 - 1\n{rest}")
      == CommandResult { exit_code: 2, stderr: "widewords: -:{message}\n" }
  }
}

test "a refused division says if what's divided was too large to work out" {
  quotient = "\noutput r = (2^modulus - 2) / modulus"
  expect run_tool("- --word 64 --run", input: "modulus 2^13 - 1{quotient}").stdout == "r = 1260\n"
  expect run_tool("- --word 64", input: "modulus 2^31 - 1{quotient}") == CommandResult {
    exit_code: 2,
    stderr: "widewords: -:2:30: can't divide by a number that is a multiple of the modulus, "
      + "and what's divided is too large to work out exactly\n",
  }
}

test "only a whole quotient of exact constants gets past a shared factor, or into an exponent" {
  for (text, message) in [
    (
      "modulus 2^8 - 2\ninput x\noutput a = 12 / 4\noutput r = 2 * x / 2\n",
      "4:20: can't divide by a number that shares a factor with the modulus",
    ),
    (
      "modulus 2^13 - 1\ninput x\noutput r = x^(7 / 2 * 4)\n",
      "3:19: this quotient has a fraction in it, so it can't be used for an exponent",
    ),
  ] {
    expect run_tool("- --word 16", input: text)
      == CommandResult { exit_code: 2, stderr: "widewords: -:{message}\n" }
  }
}

test "any other mistake is reported before a shared factor" {
  text = "modulus 2^8 - 2\ninput x\nlet half = x / 2\noutput r = x + y\n"
  expect run_tool("- --word 16", input: text)
    == CommandResult { exit_code: 2, stderr: "widewords: -:4:16: y isn't defined\n" }
}
