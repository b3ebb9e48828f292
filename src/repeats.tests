import big { Nat }
import ./parser

// Returns the names that are kept, repeat by repeat, and the output's value when x is 2.
fn kept_for(output: Str) -> Text {
  source = parser.parse("""
    modulus 251
    input x
    repeat 3 with a = x, b = 3, c = 4, d = 5 \{
      next a = a + 1 next b = c next c = d next d = b + 1
    }
    repeat 2 with e = a, f = 1 \{ next e = e * e next f = f * b }
    output r = {output}
    """)

  names = source.repeats.map(repeat => repeat.names.join(""))
  "[{names.join(" ")}] {source.evaluate([Nat.from_u64(2)])[0]}"
}

test kept_for {
  "x"     => "[] 2"
  "a"     => "[a] 5"
  "c"     => "[bcd] 5"
  "e"     => "[a e] 123"
  "f"     => "[bcd f] 16"
  "e + f" => "[abcd ef] 139"
}

test "no round is spent on a repeat that no output depends on" {
  text = `modulus 251 repeat 10^9 with s = 3 { next s = s^2 } let t = s + 1 output r = 7`
  expect parser.parse(text).evaluate([]) == [Nat.from_u64(7)]
}
