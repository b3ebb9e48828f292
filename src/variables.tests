import ./parser

test "every input comes first, and then each repeat's names, twice" {
  source = parser.parse(`
    modulus 251 input x
    repeat 9 with a = 1, b = 2 { next a = b next b = a }
    input y
    repeat 9 with c = a { next c = c + y }
    output r = c
    `)

  variables = source.variables()
  expect variables.names.join(" ") == "x y a b a b c c"
  expect (variables.in_round(0, 1), variables.after_repeat(0, 1)) == (3, 5)
  expect (variables.in_round(1, 0), variables.after_repeat(1, 0)) == (6, 7)
}
