// A variable is a number that a routine loads, piece by piece: an input or a `with` name. Nodes,
// steps and runs all know a variable by its position, and this module decides those.
//
// The inputs come first. Then each repeat has its `with` names twice: once as a round begins, and
// once as the repeat has left them. So a file with `input x` and `repeat 9 with a = 1, b = 2` has
// the variables x, a, b, a and b. That's the order in which they're set, so a run needs only to add
// to its list.
//
// Slow arithmetic and the proofs' models keep to this order without asking, since they check it.
import ./formulas { Input, Repeat }

pub type Variables { pub readonly names: List<Text>, repeats: List<FirstPositions> }

// Where a repeat's first name is.
type FirstPositions { in_round: Size, after_repeat: Size }

pub fn Variables.new(inputs: [Input], repeats: [Repeat]) -> Variables {
  var names = inputs.map(input => input.name), positions = List<FirstPositions>()
  for repeat in repeats {
    in_round = names.size
    names.extend(repeat.names)
    positions.push(FirstPositions { in_round, after_repeat: names.size })
    names.extend(repeat.names)
  }

  Variables { names, repeats: positions }
}

// Returns the position of the variable that holds a repeat's name as a round begins.
pub fn Variables.in_round(self, repeat: Size, name: Size) -> Size {
  @repeats[repeat].in_round + name
}

// Returns the position of the variable that holds that name once the repeat has finished.
pub fn Variables.after_repeat(self, repeat: Size, name: Size) -> Size {
  @repeats[repeat].after_repeat + name
}
