// What a maintainer's file says, and its value by slow arithmetic.
import big { Integer, Nat }
import ./machine { Run }
import ./modulus { Modulus }

// A word's bounds and a constant are worked out in full, so without a limit on their
// sizes, a slip such as 2^2^127 would use up all memory.
pub const max_bits = 1 << 24

// One value in a formula. A Size is the position of an earlier node, or for `input`, of an input.
pub type Node =
  | input(Size)
  | constant(Integer)
  | sum(Size, Size)
  | difference(Size, Size)
  | product(Size, Size)
  | power(Size, Nat)

// An input can be anything from 0 to `most`.
pub data Input { name: Text, most: Nat }

pub data Output { name: Text, node: Size }

pub data Formulas {
  modulus: Modulus,
  inputs: List<Input>,
  nodes: List<Node>,
  outputs: List<Output>,
  titles: Map<Size, Text> = Map(),  // What each statement does, by its first node
}

// The exact value of the node at `at` on a run's inputs, with no modulus. A node that refers to
// itself or to a later one counts as 0 here, and is never lowered.
pub spec fn Formulas.exact(self, run: Run, at: Int) -> Int {
  decreases max(at, 0)

  if not (0 <= at < @nodes.size) { return 0 }
  match @nodes[at] {
    :input(input) => run.input(input)
    :constant(number) => number.value()
    :sum(a, b) if max(a, b) < at => @exact(run, a) + @exact(run, b)
    :difference(a, b) if max(a, b) < at => @exact(run, a) - @exact(run, b)
    :product(a, b) if max(a, b) < at => @exact(run, a) * @exact(run, b)
    :power(base, exponent) if base < at => big.power(@exact(run, base), exponent.value())
    else => 0
  }
}

// Returns each output's value, worked out with big integers and division.
pub fn Formulas.evaluate(self, inputs: [Nat]) -> List<Nat> {
  claim result.size == @outputs.size
  claim every run: Run {
    if run.inputs == inputs {
      every at, output in @outputs {
        result[at].value() == @modulus.residue(@exact(run, output.node))
      }
    }
  }

  var values = List<Nat>()
  for done, node in @nodes {
    invariant values.size == done
    invariant every run: Run {
      if run.inputs == inputs {
        every at, value in values { value.value() == @modulus.residue(@exact(run, at)) }
      }
    }

    exact = match node {
      :input(at) => inputs[at].to_integer()
      :constant(number) => number
      :sum(a, b) => values[a].add(values[b]).to_integer()
      :difference(a, b) => values[a].to_integer().sub(values[b].to_integer())
      :product(a, b) => values[a].mul(values[b]).to_integer()
      :power(base, exponent) => {
        power = big.pow_mod(values[base], exponent, @modulus.value) else panic("a bad modulus")
        power.to_integer()
      }
    }

    prove every run: Run {
      if run.inputs == inputs {
        @modulus.residue(exact.value()) == @modulus.residue(@exact(run, done))
      }
    } by {
      match node {
        :input(_) | :constant(_) => {}
        :sum(a, b) | :difference(a, b) => @modulus.keeps_sums(@exact(run, a), @exact(run, b))
        :product(a, b) => @modulus.keeps_products(@exact(run, a), @exact(run, b))
        :power(base, exponent) =>
          @modulus.keeps_powers(values[base].value(), @exact(run, base), exponent.value())
      }
    }

    values.push(@modulus.remainder(exact))
  }

  @outputs.map(output => values[output.node])
}

// Returns, for each node, whether an output depends on it.
pub fn Formulas.needed_nodes(self) -> List<Bool> {
  // Nothing that an output or a needed node reads is left out.
  claim result.size == @nodes.size
  claim every output in @outputs { output.node < result.size and result[output.node] }
  claim every at, node in @nodes {
    if result[at] { node.reads_only(result) }
  }

  var needed = List.filled(@nodes.size, false)
  for output in @outputs { needed[output.node] = true }
  for at, node in reverse @nodes {
    if not needed[at] { continue }
    for operand in node.operands() {
      if operand >= at { panic("a node reads only earlier ones") }
      needed[operand] = true
    }
  }

  needed
}

// Returns how many times each node is used by the needed ones.
pub fn Formulas.use_counts(self, needed: [Bool]) -> List<Int> {
  var counts = List.filled(@nodes.size, 0)
  for at, node in @nodes {
    if not needed[at] { continue }
    for operand in node.operands() { counts[operand] += 1 }
  }

  counts
}

pub fn Node.operands(self) -> List<Size> {
  match self {
    :input(_) | :constant(_) => []
    :sum(a, b) | :difference(a, b) | :product(a, b) => [a, b]
    :power(base, _) => [base]
  }
}

spec fn Node.reads_only(self, needed: [Bool]) -> Bool {
  every operand in @operands() { operand < needed.size and needed[operand] }
}

test "slow arithmetic works out each kind of node" {
  formulas = Formulas {
    modulus: Modulus.of(Nat.from_u64(251)) else panic("251 is just under 256"),
    inputs: [Input { name: "x", most: Nat.from_u64(999) }],
    nodes: [
      :input(0),
      :constant(Integer.from_int(-2)),
      :sum(0, 1),
      :difference(0, 1),
      :product(0, 1),
      :power(0, Nat.from_u64(3)),
    ],
    outputs: List.filled_by(6, node => Output { name: "r{node}", node }),
  }

  results = formulas.evaluate([Nat.from_u64(261)])
  expect results.map(value => "{value}").join(" ") == "10 249 8 12 231 247"
}
