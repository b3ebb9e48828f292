// What a maintainer's file says, and its value by slow arithmetic.
part proofs/formulas

import big { Integer, Nat }
import ./machine { Run }
import ./modulus { Modulus }
import ./variables { Variables }

// A word's bounds and a constant are worked out in full, so without a limit on their
// sizes, a slip such as 2^2^127 would use up all memory.
pub const max_bits = 1 << 24

pub const max_rounds = 1_000_000_000

pub type Rounds = Int where 1 <= it <= max_rounds

// One value in a formula. A Size is the position of a variable, or else of an earlier node.
pub type Node =
  | variable(Size)
  | constant(Integer)
  | sum(Size, Size)
  | difference(Size, Size)
  | product(Size, Size)
  | power(Size, Nat)

// An input can be anything from 0 to `most`.
pub data Input { name: Text, most: Nat }

pub data Output { name: Text, node: Size }

// The nodes from `first` up to `end` are one round. For each of its `with` names, `starts` has a
// node from before the round, and `nexts` has the one that it takes when the round ends.
pub data Repeat {
  count: Rounds,
  first: Size,
  end: Size,
  names: List<Text>,
  starts: List<Size>,
  nexts: List<Size>,
}

// Some output depends on every node, `with` name and repeat here, since `Written.finish` drops the
// rest.
pub data Formulas {
  modulus: Modulus,
  inputs: List<Input>,
  nodes: List<Node>,
  outputs: List<Output>,
  repeats: List<Repeat> = [],
  titles: Map<Size, Text> = Map(),  // What each statement does, by its first node
}

// The exact value of the node at `at` on a run's variables, with no modulus.
pub spec fn Formulas.exact(self, run: Run, at: Int) -> Int { @value_of(numbers(run.variables), at) }

pub spec fn numbers(variables: [Nat]) -> [Int] { variables.map(number => number.value()) }

// The same, given each variable. A node that refers to itself or to a later one counts as 0
// here, and is never lowered.
pub spec fn Formulas.value_of(self, variables: [Int], at: Int) -> Int {
  decreases max(at, 0)

  if not (0 <= at < @nodes.size) { return 0 }
  match @nodes[at] {
    :variable(variable) if variable < variables.size => variables[variable]
    :constant(number) => number.value()
    :sum(a, b) if max(a, b) < at => @value_of(variables, a) + @value_of(variables, b)
    :difference(a, b) if max(a, b) < at => @value_of(variables, a) - @value_of(variables, b)
    :product(a, b) if max(a, b) < at => @value_of(variables, a) * @value_of(variables, b)
    :power(base, exponent) if base < at => big.power(@value_of(variables, base), exponent.value())
    else => 0
  }
}

// The exact values of a repeat's names after some rounds, given the variables from before it.
pub spec fn Formulas.after_rounds(self, before: [Int], repeat: Repeat, rounds: Int) -> [Int] {
  if rounds <= 0 { return repeat.starts.map(node => @value_of(before, node)) }
  variables = before + @after_rounds(before, repeat, rounds - 1)
  repeat.nexts.map(node => @value_of(variables, node))
}

// The exact variables after the first `count` repeats, if each stops after `most_rounds`.
pub spec fn Formulas.after_repeats(self, inputs: [Nat], most_rounds: Int, count: Int) -> [Int] {
  if not (0 < count <= @repeats.size) { return numbers(inputs) }
  before = @after_repeats(inputs, most_rounds, count - 1)
  repeat = @repeats[count - 1]
  rounds = min(repeat.count, most_rounds)
  before + @after_rounds(before, repeat, rounds - 1) + @after_rounds(before, repeat, rounds)
}

// The remainder of a node's exact value, with all of those rounds written out.
pub spec fn Formulas.answer(self, inputs: [Nat], most_rounds: Int, node: Int) -> Int {
  @modulus.residue(@value_of(@after_repeats(inputs, most_rounds, @repeats.size), node))
}

// Whether each of `variables` has the same remainder as the exact value at its position.
pub spec fn Formulas.stand_in(self, variables: [Nat], exact: [Int]) -> Bool {
  variables.size == exact.size and every at, number in variables {
    @modulus.residue(number.value()) == @modulus.residue(exact[at])
  }
}

// Whether every constant is from 0 up to, but not including, the modulus.
pub spec fn Formulas.has_reduced_constants(self) -> Bool {
  every node in @nodes {
    if node is :constant(number) { 0 <= number.value() < @modulus.value.value() }
  }
}

// Returns each output's value, worked out with big integers and division.
pub fn Formulas.evaluate(self, inputs: [Nat], most_rounds: Rounds = max_rounds) -> List<Nat> {
  claim result.size == @outputs.size
  claim every at, output in @outputs {
    result[at].value() == @answer(inputs, most_rounds, output.node)
  }

  var variables = copy inputs, values = List<Nat>()
  for done, repeat in @repeats {
    spec before = @after_repeats(inputs, most_rounds, done)

    invariant @are_worked_out(values, variables) and @stand_in(variables, before)

    @work_out(edit values, variables, repeat.first)
    earlier = variables.size
    var latest = repeat.starts.map(node => values[node])
    spec earlier_variables = variables
    spec earlier_values = values
    proof @gives_residues(values, variables, before)
    for round in 0..min(repeat.count, most_rounds) {
      invariant earlier_variables.is_prefix_of(variables) and earlier_values.is_prefix_of(values)
      invariant @are_worked_out(values, variables)
      invariant @stand_in(latest, @after_rounds(before, repeat, round))
      invariant if round > 0 {
        @stand_in(variables, before + @after_rounds(before, repeat, round - 1))
      }

      variables.truncate(earlier)
      prove variables == earlier_variables
      proof @both_stand_in(variables, before, latest, @after_rounds(before, repeat, round))
      variables.append(latest)
      values.truncate(repeat.first)
      prove values == earlier_values
      proof @ignores_later_variables(values, earlier_variables, variables)
      @work_out(edit values, variables, repeat.end)
      proof @gives_residues(values, variables, before + @after_rounds(before, repeat, round))
      latest = repeat.nexts.map(node => values[node])
    }

    spec rounds = min(repeat.count, most_rounds)
    proof @ignores_later_variables(values, variables, variables + latest)
    proof @both_stand_in(
      variables,
      before + @after_rounds(before, repeat, rounds - 1),
      latest,
      @after_rounds(before, repeat, rounds),
    )
    variables.append(latest)
  }

  @work_out(edit values, variables, @nodes.size)
  proof @gives_residues(values, variables, @after_repeats(inputs, most_rounds, @repeats.size))
  @outputs.map(output => values[output.node])
}

// Adds the remainders of the nodes that follow those in `values`, up to `end`.
fn Formulas.work_out(self, edit values: List<Nat>, variables: [Nat], end: Size) {
  require values.size <= end
  proved require @are_worked_out(values, variables)
  claim @are_worked_out(values, variables) and values.size == end

  spec given = numbers(variables)
  for done in values.size..end {
    invariant values.size == done and @are_worked_out(values, variables)

    exact = match @nodes[done] {
      :variable(at) => variables[at].to_integer()
      :constant(number) => number
      :sum(a, b) => values[a].add(values[b]).to_integer()
      :difference(a, b) => values[a].to_integer().sub(values[b].to_integer())
      :product(a, b) => values[a].mul(values[b]).to_integer()
      :power(base, exponent) => {
        power = big.pow_mod(values[base], exponent, @modulus.value) else panic("a bad modulus")
        power.to_integer()
      }
    }

    prove @modulus.residue(exact.value()) == @modulus.residue(@value_of(given, done)) by {
      match @nodes[done] {
        :variable(_) | :constant(_) => {}
        :sum(a, b) | :difference(a, b) =>
          @modulus.keeps_sums(@value_of(given, a), @value_of(given, b))
        :product(a, b) => @modulus.keeps_products(@value_of(given, a), @value_of(given, b))
        :power(base, exponent) =>
          @modulus.keeps_powers(values[base].value(), @value_of(given, base), exponent.value())
      }
    }

    values.push(@modulus.remainder(exact))
  }
}

pub fn Formulas.variables(self) -> Variables { Variables(@inputs, @repeats) }

// Returns how many times each node is used by the others and by the `with` names. A use in a round
// counts twice if the node is from before it, since every round would repeat any work that's left.
pub fn Formulas.use_counts(self) -> List<Int> {
  var counts = List.filled(@nodes.size, 0)
  for node in @nodes {
    for operand in node.operands() { counts[operand] += 1 }
  }

  for repeat in @repeats {
    for node in repeat.starts + repeat.nexts { counts[node] += 1 }
    for node in @nodes[repeat.first..repeat.end].flat_map(node => node.operands()) + repeat.nexts {
      if node < repeat.first { counts[node] += 1 }
    }
  }

  counts
}

pub fn Node.operands(self) -> List<Size> {
  match self {
    :variable(_) | :constant(_) => []
    :sum(a, b) | :difference(a, b) | :product(a, b) => [a, b]
    :power(base, _) => [base]
  }
}

test "slow arithmetic works out each kind of node" {
  formulas = Formulas {
    modulus: Modulus.of(Nat.from_u64(251)) else panic("251 is just under 256"),
    inputs: [Input { name: "x", most: Nat.from_u64(999) }],
    nodes: [
      :variable(0),
      :constant(Integer.from_int(-2)),
      :sum(0, 1),
      :difference(0, 1),
      :product(0, 1),
      :power(0, Nat.from_u64(3)),
    ],
    outputs: List.filled_by(6, node => Output { name: "r{node}", node }),
  }

  results = formulas.evaluate([Nat.from_u64(261)])
  expect results.map(value => "{value}").join(" ") == "10 249 8 12 231 247"
}
