// Formulas and sizes for tests to draw. The formulas start from v0 and v1, which the test defines.

pub type Small = Int where 0 <= it <= 5
pub type SmallPiece = Int where 1 <= it <= 12
pub type ModulusBits = Int where 2 <= it <= 24

// A formula on earlier values, which are counted from the latest.
pub type Line =
  | sum(Small, Small)
  | difference(Small, Small)
  | product(Small, Small)
  | power(Small, Small)
  | scaled(Small, i32)

pub type Lines = List<Line> where it.size <= 6

// The line's formula, when the values so far are v0 to v{latest}.
pub fn Line.expression(self, latest: Int) -> Text {
  match self {
    :sum(a, b) => "{name(latest, a)} + {name(latest, b)}"
    :difference(a, b) => "{name(latest, a)} - {name(latest, b)}"
    :product(a, b) => "{name(latest, a)} * {name(latest, b)}"
    :power(a, exponent) => "{name(latest, a)} ^ {exponent}"
    :scaled(a, factor) => "{name(latest, a)} * {factor}"
  }
}

fn name(latest: Int, back: Small) -> Text { "v{latest - back % (latest + 1)}" }

// Writes the lines as `let`s, and then gives each target the value that's so far back from the end.
pub fn statements(lines: [Line], targets: [(Str, Small)] = [("output r", 0)]) -> Text {
  var text = ""
  for at, line in lines { text.add("let v{at + 2} = {line.expression(at + 1)}\n") }
  for (target, back) in targets { text.add("{target} = {name(lines.size + 1, back)}\n") }
  text
}
