// A file's formulas as they're written. The parser adds to them as it reads, and `finish` turns
// them into the formulas that are lowered. Some things have to wait until then: which formulas are
// spare, the constants' remainders, and the variables' positions.
part spares

import big { Nat }
import ./constants { Constant, Constants, Mistake, Operator, Remainders }
import ./formulas { Formulas, Input, Node, Output, Repeat, Rounds }
import ./modulus { Modulus }
import ./variables { Variables }

// The value of an expression. Only one that depends on a variable needs a node at once.
pub type Term = constant(Constant) | node(Size)

pub type Written {
  constants: Constants = Constants(),
  nodes: List<WrittenNode> = [],
  outputs: List<Output> = [],
  repeats: List<Repeat> = [],
  titles: Map<Size, Text> = Map(),  // What each statement does, by its first node
}

// A Size is the position of an input, or else of an earlier node.
type WrittenNode =
  | input(Size)
  | in_round(WithName)
  | after_repeat(WithName)
  | constant(Constant)
  | combined(Operator, Size, Size)
  | power(Size, Nat)

// The position of a repeat, and of one of its names.
type WithName { repeat: Size, name: Size }

pub fn Written.new() -> Written { Written {} }

pub fn Written.node_count(self) -> Size { @nodes.size }

pub fn Written.has_output(self) -> Bool { not @outputs.is_empty() }

// The title becomes a heading in the listing, if the statement adds a node.
pub fn Written.begin_statement(edit self, take title: Text) { @titles[@nodes.size] = title }

pub fn Written.add_input(edit self, name: Str, position: Size) -> Term {
  @load(name, :input(position))
}

pub fn Written.add_output(edit self, take name: Text, take term: Term) {
  node = @node_of(term)
  @outputs.push(Output { name, node })
}

// Returns the value of each `with` name in the round.
pub fn Written.begin_round(edit self, names: [Text]) -> List<Term> {
  repeat = @repeats.size
  List.filled_by(names.size, name => @load(names[name], :in_round(WithName { repeat, name })))
}

// Returns the value of each `with` name after the repeat. Its round began at the node `first`, and
// its count is none if it has no rounds.
pub fn Written.end_repeat(
  edit self,
  count: Rounds?,
  first: Size,
  names: [Text],
  take starts: List<Size>,
  take nexts: List<Size>,
) -> List<Term> {
  // With no rounds, it's as if the braces weren't there.
  rounds = count else {
    for node in first..=@nodes.size { _ = @titles.swap_remove(node) }
    @nodes.truncate(first)
    return starts.map(node => Term.node(node))
  }

  repeat = @repeats.size
  @repeats.push(Repeat { count: rounds, first, end: @nodes.size, names, starts, nexts })
  List.filled_by(names.size, name => @load(names[name], :after_repeat(WithName { repeat, name })))
}

// Here and below, `start` is where the right-hand side is in the file.
pub fn Written.combine(
  edit self,
  operator: Operator,
  take a: Term,
  take b: Term,
  start: Size,
) -> Term {
  if a is :constant(x) and b is :constant(y) {
    return :constant(@constants.combine(operator, x, y, start))
  }

  (left, right) = (@node_of(a), @node_of(b))
  :node(@add(:combined(operator, left, right)))
}

pub fn Written.power(edit self, take base: Term, take exponent: Nat, start: Size) -> Term {
  match take base {
    :constant(constant) => :constant(@constants.power(constant, exponent, start))
    :node(node) => :node(@add(:power(node, exponent)))
  }
}

pub fn Written.divide(edit self, take dividend: Term, take divisor: Constant, start: Size) -> Term
    fails Mistake {
  match take dividend {
    :constant(constant) => :constant(@constants.divide(constant, divisor, start))
    :node(node) => {
      reciprocal = @constants.reciprocal(divisor, start, is_dividend_large: false)
      @combine(:product, :node(node), :constant(reciprocal), start)
    }
  }
}

// Gives a constant a node, and returns the position of the term's node.
pub fn Written.node_of(edit self, take term: Term) -> Size {
  match take term {
    :node(node) => node
    :constant(constant) => @add(:constant(constant))
  }
}

fn Written.load(edit self, name: Str, take variable: WrittenNode) -> Term {
  @begin_statement("Load {name}")
  :node(@add(variable))
}

fn Written.add(edit self, take node: WrittenNode) -> Size {
  @nodes.push(node)
  @nodes.size - 1
}

// Fails if any divisor shares a factor with the modulus.
pub fn Written.finish(take self, take modulus: Modulus, take inputs: List<Input>) -> Formulas
    fails Mistake {
  claim if succeeds { result.has_reduced_constants() }

  used = @without_spares()
  variables = Variables(inputs, used.repeats)
  var remainders = Remainders(used.constants, modulus), nodes = List<Node>()
  for node in used.nodes {
    nodes.push(match node {
      :input(position) => :variable(position)
      :in_round(held) => :variable(variables.in_round(held.repeat, held.name))
      :after_repeat(held) => :variable(variables.after_repeat(held.repeat, held.name))
      :constant(constant) => :constant(remainders.of(constant).to_integer())
      :combined(:sum, a, b) => :sum(a, b)
      :combined(:difference, a, b) => :difference(a, b)
      :combined(:product, a, b) => :product(a, b)
      :power(base, exponent) => :power(base, exponent)
    })
  }

  Formulas {
    modulus,
    inputs,
    nodes,
    outputs: used.outputs,
    repeats: used.repeats,
    titles: used.titles,
  }
}
