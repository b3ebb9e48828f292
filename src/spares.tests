import big { Nat }
import ./parser

// Returns the names that are kept, repeat by repeat, and the output's value when x is 2.
fn kept_for(output: Str) -> Text {
  source = parser.parse("""
    modulus 251
    input x
    repeat 3 with a = x, b = 3, c = 4, d = 5 \{
      next a = a + 1 next b = c next c = d next d = b + 1
    }
    repeat 2 with e = a, f = 1 \{ next e = e * e next f = f * b }
    output r = {output}
    """)

  names = source.repeats.map(repeat => repeat.names.join(""))
  "[{names.join(" ")}] {source.evaluate([Nat.from_u64(2)])[0]}"
}

test kept_for {
  "x"     => "[] 2"
  "a"     => "[a] 5"
  "c"     => "[bcd] 5"
  "e"     => "[a e] 123"
  "f"     => "[bcd f] 16"
  "e + f" => "[abcd ef] 139"
}

test "no round is spent on a repeat that no output depends on" {
  text = `modulus 251 repeat 10^9 with s = 3 { next s = s^2 } let t = s + 1 output r = 7`
  expect parser.parse(text).evaluate([]) == [Nat.from_u64(7)]
}

// Where a formula can be without any output depending on it.
table Place    | statement: Str {
  alone        | `let uN = F`
  used_by_more | `let uN = F let wN = uN * uN`
  unused_start | `repeat 5 with uN = F { next uN = uN^2 }`
  unused_round | `repeat 5 with uN = x { next uN = uN + F }`
  no_rounds    | `repeat 0 with uN = x { next uN = uN + F }`
}

// The constant is worked out as the file is read, if at all, and would take too long for a test.
table Spare | formula: Str {
  name      | "x"
  power     | "x^(modulus - 1)"
  quotient  | "(x - 7) / 3"
  constant  | "3^2^2^20"
  with_both | "x * (3^2^2^20 / 5)"
}

type Spares = List<(Place, Spare)> where it.size <= 3

test "spare formulas leave no trace in what is read" (spares: [Spares; 3]) {
  var plain: Text = "modulus 2^4423 - 1 input x\n"
  var cluttered = copy plain, count = 0
  for at, statement in [
    `let t = x * 3^2^30`,
    `repeat 9 with s = t { next s = s^2 - t / 7 }`,
    `output r = s + x`,
  ] {
    plain.add("{statement}\n")
    cluttered.add("{statement}\n")
    for (place, spare) in spares[at] {
      count += 1
      cluttered.add(place.statement.replace("N", "{count}").replace("F", spare.formula) + "\n")
    }
  }

  expect parser.parse(cluttered) == parser.parse(plain)
}
