import big { Nat }
import server/scenarios { CommandResult }
import ./drawn_formulas { Line, ModulusBits, SmallPiece }
import ./helpers { expect_works, listing_for }
import ./lowering { lower }
import ./main { run_tool }
import ./parser
import ./piece_sizes { lower_shortest, steps_run }
import ./pruning { needed_steps }

// What's kept as the file is read

// Returns the names that are kept, repeat by repeat, and the output's value when x is 2.
fn kept_for(output: Str) -> Text {
  source = parser.parse("""
    modulus 251
    input x
    repeat 3 with a = x, b = 3, c = 4, d = 5 \{
      next a = a + 1 next b = c next c = d next d = b + 1
    }
    repeat 2 with e = a, f = 1 \{ next e = e * e next f = f * b }
    output r = {output}
    """)

  names = source.repeats.map(repeat => repeat.names.join(""))
  "[{names.join(" ")}] {source.evaluate([Nat.from_u64(2)])[0]}"
}

test kept_for {
  "x"     => "[] 2"
  "a"     => "[a] 5"
  "c"     => "[bcd] 5"
  "e"     => "[a e] 123"
  "f"     => "[bcd f] 16"
  "e + f" => "[abcd ef] 139"
}

test "no round is spent on a repeat that no output depends on" {
  text = `modulus 251 repeat 10^9 with s = 3 { next s = s^2 } let t = s + 1 output r = 7`
  expect parser.parse(text).evaluate([]) == [Nat.from_u64(7)]
}

// Where a formula can be without any output depending on it.
table Place    | statement: Str {
  alone        | `let uN = F`
  used_by_more | `let uN = F let wN = uN * uN`
  unused_start | `repeat 5 with uN = F { next uN = uN^2 }`
  unused_round | `repeat 5 with uN = x { next uN = uN + F }`
  no_rounds    | `repeat 0 with uN = x { next uN = uN + F }`
}

// The constant is worked out as the file is read, if at all, and would take too long for a test.
table Spare | formula: Str {
  name      | "x"
  power     | "x^(modulus - 1)"
  quotient  | "(x - 7) / 3"
  constant  | "3^2^2^20"
  with_both | "x * (3^2^2^20 / 5)"
}

type Spares = List<(Place, Spare)> where it.size <= 3

test "spare formulas leave no trace in what is read" (spares: [Spares; 3]) {
  var plain: Text = "modulus 2^4423 - 1 input x\n"
  var cluttered = copy plain, count = 0
  for at, statement in [
    `let t = x * 3^2^30`,
    `repeat 9 with s = t { next s = s^2 - t / 7 }`,
    `output r = s + x`,
  ] {
    plain.add("{statement}\n")
    cluttered.add("{statement}\n")
    for (place, spare) in spares[at] {
      count += 1
      cluttered.add(place.statement.replace("N", "{count}").replace("F", spare.formula) + "\n")
    }
  }

  expect parser.parse(cluttered) == parser.parse(plain)
}

// What that does for the routine

test "a formula that no output uses costs nothing" {
  source = parser.parse("modulus 251 input x, y < 16 let unused = x * y output r = y + 1")
  expect needed_steps(lower(source, 16, 8)) == [true, true]
}

test "a formula that no output uses doesn't count toward the limit" {
  source = parser.parse("modulus 251 input x, y < 16 let unused = x^2^2^20 output r = y + 1")
  expect steps_run(lower(source, 16, 8, 2)) == 2
}

test "a product that no output uses doesn't get a piece size refused" {
  text = "modulus 2^255 - 19 input x, y let unused = x * y output r = x + y"
  expect_works(text, 64, 51)
  expect lower_shortest(parser.parse(text), 64).code.piece_bits == 62
}

test "formulas that no output uses change neither the routine nor a refusal" (
  lines: [(Line, Line); 4],
  modulus_bits: ModulusBits,
  piece_bits: SmallPiece,
  spare_bits: SmallPiece,
) {
  var plain: Text = "modulus 2^{modulus_bits} - 1 input v0, v1\n"
  var cluttered = copy plain
  for at, (used, unused) in lines {
    statement = "output v{at + 2} = {used.expression(at + 1)}\n"
    plain.add(statement)
    cluttered.add(statement + "let u{at} = {unused.expression(at + 2)} let w{at} = u{at} + u{at}\n")
  }

  word_bits = piece_bits + spare_bits
  expect listing_for(cluttered, word_bits, piece_bits) == listing_for(plain, word_bits, piece_bits)
}

// What that does for the command

test "a repeat or a name that no output depends on changes nothing" with scenarios {
  // A product would get this piece size refused, and this power would be too long.
  start = "modulus 2^127 - 1 input x let t = x + x"
  plain = `repeat 5 with s = t { next s = s + t }`
  for cluttered in [
    `repeat 5 with u = t * t, s = t { let v = s * u next u = v^2^2^20 next s = s + t }`,
    `repeat 10^9 with u = t { next u = u * t }` + plain + `repeat 10^9 with v = s { next v = u }`,
    `repeat 0 with u = t { next u = u * t } repeat 5 with s = u { next s = s + u }`,
  ] {
    for options in ["-p 51 --trials 3", "--trials 3", "--run --set x=5"] {
      expected = run_tool("- -w 64 {options}", input: "{start} {plain} output r = s")
      text = "{start} {cluttered} output r = s"
      expect expected.exit_code == 0 and run_tool("- -w 64 {options}", input: text) == expected
    }
  }
}

test "spare powers are left alone, and a spare division is still refused" with scenarios {
  spares = `
    let spare = x^2^2^24
    repeat 5 with s = x^2^2^24 { next s = s^2 }
    repeat 0 with t = x { next t = t^2^2^24 }
    `

  (start, end) = ("modulus 2^13 - 1 input x", "output r = x^2 - 2")
  command = "- --word 64 --piece 16 --trials 1000"
  plain = run_tool(command, input: "{start} {end}")
  expect plain.stdout.ends_with("\n# Agreed with slow arithmetic in 1,000 trials.\n")
  expect run_tool(command, input: "{start} {spares} {end}") == plain

  expect run_tool(command, input: "{start}\nlet spare = x / (2 * modulus) {end}") == CommandResult {
    exit_code: 2,
    stderr: "widewords: -:2:17: can't divide by a number that is a multiple of the modulus\n",
  }
}
