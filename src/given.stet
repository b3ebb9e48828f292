// Reads the inputs that `--set` gives.
import big { Nat }
import ./formulas { Input }
import ./parser

pub table Problem | message: Str {
  missing         | "has no value: give it one with --set"
  repeated        | "is set more than once"
  unknown         | "is set, but isn't an input"
  malformed       | "must be set to a number in decimal or 0x hex, after an ="
  out_of_range    | "is set to a number that's outside its range"
}

pub data BadInput { name: Text, problem: Problem }

// Takes settings such as `seed=4`, and returns their values in the order of `inputs`.
pub fn read_inputs(inputs: [Input], settings: [Text]) -> List<Nat> fails BadInput {
  // The routine's bounds are only for inputs within their ranges.
  claim if succeeds {
    result.size == inputs.size
      and every at, input in inputs { result[at].value() <= input.most.value() }
  }

  names = Set.of(inputs.map(input => input.name))
  var given = Map<Text, Nat>()
  for setting in settings {
    (name, some(digits)) = setting.cut('=')
      else fail BadInput { name: setting, problem: :malformed }
    if not names.has(name) { fail BadInput { name, problem: :unknown } }
    if given.has(name) { fail BadInput { name, problem: :repeated } }
    given[name] = parser.parse_number(digits) else fail BadInput { name, problem: :malformed }
  }

  var values = List<Nat>()
  for input in inputs {
    value = given.get(input.name) else fail BadInput { name: input.name, problem: :missing }
    if value.compare(input.most) > 0 { fail BadInput { name: input.name, problem: :out_of_range } }
    values.push(value)
  }

  values
}
