// Reads a file of formulas. README.md describes the language.
import big { Integer, Nat }
import scan
import ./formulas { Formulas, Input, Node, Output, Repeat, Rounds, max_bits, max_rounds }
import ./modulus { Modulus }
import ./repeats { keep_used }

const word_bytes = ascii_set_where(c => c is 'a'..='z' | 'A'..='Z' | '0'..='9' | '_')

// The limit lets in 2^max_bits itself.
type Constant = Integer where it.magnitude.bit_length() <= max_bits + 1

// The value of an expression.
type Term = number(Number) | node(Size)

// A value that needs no input is worked out exactly as it's read, unless it or a part of it is too
// large or is a fraction. Then it's only a position in `Parser.inexact_nodes`. Remainders wait
// until the whole file has been read, so none can be taken for an exact value, and the modulus can
// come later.
type Number = exact(Constant) | inexact(node: Size, Cause)

// The part of an expression that has no exact value, such as "this power" or a name, and where it
// is. It's the first such part, so a fraction may have a large part after it.
type Cause { subject: Text, start: Size, flaw: Flaw = :too_large, has_large_part: Bool = true }

table Flaw  | complaint: Str {
  too_large | "is too large"
  fraction  | "has a fraction in it, so it can't be used"
}

type Parser {
  scanner: scan.Scanner,
  modulus: Modulus? = none,
  names: Map<Text, Term> = Map(),
  inputs: List<Input> = [],
  nodes: List<Node> = [],
  outputs: List<Output> = [],
  repeats: List<Repeat> = [],
  has_with_names: Bool = false,
  titles: Map<Size, Text> = Map(),
  inexact_nodes: List<Node> = [],  // The inexact numbers' formulas, which no routine works out
  blanks: List<Blank> = [],
  divisors: List<Divisor> = [],  // Their reciprocals are the named values of `inexact_nodes`
}

// A constant in `Parser.nodes` that's waiting for the remainder of an inexact number.
type Blank { node: Size, inexact_node: Size }

// A position in `Parser.inexact_nodes`, and where it is in the file. If it divides a constant
// that's too large, there's no telling whether that comes out whole.
type Divisor { node: Size, start: Size, is_dividend_large: Bool }

pub fn parse(text: Str) -> Formulas fails scan.ParseError {
  // However a constant is written, a round or a trial is left with just its remainder to work on.
  claim if succeeds { result.has_reduced_constants() }

  // The scanner ends a line, and so a comment, only at a line feed.
  plain = text.trim_prefix("\u{feff}").replace("\r\n", "\n").replace("\r", "\n")
  var parser = Parser { scanner: scan.new(plain, scan.Comments { line: "#" }) }
  while parser.scanner.skip_to_token() is not none {
    parser.statement() catch TooDeep(_) {
      fail parser.scanner.error("this expression is nested too deeply")
    }
  }

  modulus = parser.modulus else fail parser.scanner.error("the file declares no modulus")
  if parser.outputs.is_empty() { fail parser.scanner.error("the file has no output") }
  var source = Formulas {
    modulus,
    inputs: parser.inputs,
    nodes: replace(edit parser.nodes, []),
    outputs: parser.outputs,
    repeats: parser.repeats,
    titles: parser.titles,
  }

  keep_used(edit source)
  parser.fill_blanks(edit source)
  source.reduce_constants()
  source
}

// Works out the inexact numbers by slow arithmetic, as a file of their own. Its outputs are those
// that `source` still uses, and every divisor, since even a spare one may have to be refused.
fn Parser.fill_blanks(edit self, edit source: Formulas) {
  blanks = @blanks.filter(blank => source.nodes[blank.node] is not :unused)
  divisors = @divisors.map(divisor => divisor.node)
  wanted = blanks.map(blank => blank.inexact_node) + divisors
  var inexact = Formulas {
    modulus: copy source.modulus,
    inputs: [],
    nodes: replace(edit @inexact_nodes, []),
    outputs: wanted.map(node => Output { name: "", node }),
  }

  keep_used(edit inexact)
  remainders = inexact.evaluate_dividing(divisors) catch e {
    problem = if e.remainder.is_zero() { "is a multiple of" } else { "shares a factor with" }
    divisor = @divisors[e.at]
    var message: Text = "can't divide by a number that {problem} the modulus"
    if divisor.is_dividend_large {
      message.add(", and what's divided is too large to work out exactly")
    }

    fail @scanner.error_at(divisor.start, message)
  }

  for blank in blanks {
    source.nodes[blank.node] = :constant(remainders[blank.inexact_node].to_integer())
  }
}

fn Parser.statement(edit self) {
  start = @token_start()
  if @scanner.eat_keyword("modulus", word_bytes) {
    if @modulus is not none {
      fail @scanner.error_at(start, "the modulus is declared twice")
    }

    @declare_modulus()
  } else if @scanner.eat_keyword("input", word_bytes) {
    modulus = @modulus else fail @scanner.error_at(start, "declare the modulus before any input")
    @declare_inputs(modulus.value.to_integer())
  } else if @scanner.eat_keyword("let", word_bytes) {
    _ = @define()
  } else if @scanner.eat_keyword("output", word_bytes) {
    (name, term) = @define()
    node = @node_of(term)
    @outputs.push(Output { name, node })
  } else if @scanner.eat_keyword("repeat", word_bytes) {
    if @modulus is none {
      fail @scanner.error_at(start, "declare the modulus before any repeat")
    }

    @repeat()
  } else {
    fail @scanner.error("expected an operator, or modulus, input, let, repeat or output")
  }
}

fn Parser.declare_modulus(edit self) {
  start = @token_start()
  value = @constant("the modulus")
  if value.negative {
    fail @scanner.error_at(start, "the modulus can't be negative")
  }

  @modulus = Modulus.of(value.magnitude) else {
    message = "the modulus must be just under a power of two: at least three quarters of it"
    fail @scanner.error_at(start, message)
  }

  @names["modulus"] = :number(:exact(value))
}

// Reads `x, y < 100`, in which the limit is for all the names.
fn Parser.declare_inputs(edit self, modulus: Integer) {
  var names = List<Text>()
  loop {
    name = @new_name()
    @titles[@nodes.size] = "Load {name}"
    @names[name] = @add_node(:input(@inputs.size + names.size))
    names.push(name)
    if not @scanner.eat_token(",") { break }
  }

  start = @token_start()
  most = if @scanner.eat_token("<=") {
    @constant("an input's limit")
  } else if @scanner.eat_token("<") {
    @constant("an input's limit").sub_int(1)
  } else {
    modulus.sub_int(1)
  }

  if most.negative {
    fail @scanner.error_at(start, "no number from 0 up is in this range")
  }

  for name in names { @inputs.push(Input { name, most: most.magnitude }) }
}

// Reads `5 with a = x, b = y { … }`.
fn Parser.repeat(edit self) {
  count = @round_count()
  if not @scanner.eat_keyword("with", word_bytes) {
    fail @scanner.error("expected an operator, or with")
  }

  starts = @starting_values()
  names = starts.keys()
  first = @nodes.size
  @add_with_names(names)
  nexts = @round(names)

  // After no rounds, nothing depends on what's in the braces.
  rounds = count else {
    for name, node in starts { @names[name] = :node(node) }
    return
  }

  end = @nodes.size
  @add_with_names(names)
  @repeats.push(Repeat { count: rounds, first, end, names, starts: starts.values(), nexts })
}

// Returns none for a count of 0.
fn Parser.round_count(edit self) -> Rounds? {
  start = @token_start()
  count = @constant("a count")
  if count.negative { fail @scanner.error_at(start, "a count can't be negative") }
  if count.to_int() is some(rounds) and rounds <= max_rounds { return Rounds.of(rounds) }
  fail @scanner.error_at(start, "this count is too large: the most is {max_rounds.with_commas()}")
}

// Reads `a = x, b = y`, and returns each name's node. It leaves the names undefined, so that no
// starting value can use one.
fn Parser.starting_values(edit self) -> Map<Text, Size> {
  var starts = Map<Text, Size>()
  loop {
    start = @token_start()
    name = @new_name()
    if starts.has(name) { fail @scanner.error_at(start, "{name} is already defined") }
    term = @formula("Work out the first {name}")
    starts[name] = @node_of(term)
    if not @scanner.eat_token(",") { return starts }
  }
}

// Gives each name a node, which `keep_used` fills in if it's used.
fn Parser.add_with_names(edit self, names: [Text]) {
  @has_with_names = true
  for name in names {
    @titles[@nodes.size] = "Load {name}"
    @names[name] = @add_node(:unused)
  }
}

// Reads the braces, and returns the node of each name's `next`.
fn Parser.round(edit self, names: [Text]) -> List<Size> {
  @scanner.expect_token("\{")
  var waiting = Set.of(names), nexts = Map<Text, Size>(), inner_names = List<Text>()
  loop {
    start = @token_start()
    if @scanner.eat_keyword("let", word_bytes) {
      inner_names.push(@define().0)
    } else if @scanner.eat_keyword("next", word_bytes) {
      name_start = @token_start()
      name = @name()
      if not waiting.swap_remove(name) {
        problem = if nexts.has(name) { "already has a next" } else { "isn't this repeat's to set" }
        fail @scanner.error_at(name_start, "{name} {problem}")
      }

      term = @formula("Work out the next {name}")
      nexts[name] = @node_of(term)
    } else if @scanner.eat_token("}") {
      for name in inner_names { _ = @names.swap_remove(name) }
      return names.map(
        name => nexts.get(name) else fail @scanner.error_at(start, "{name} has no next")
      )
    } else {
      fail @scanner.error("expected an operator, or let, next or }")
    }
  }
}

// Reads `name = expression`.
fn Parser.define(edit self) -> (Text, Term) {
  name = @new_name()
  term = @formula("Work out {name}")
  @names[name] = term
  (name, term)
}

// Reads `= expression`.
fn Parser.formula(edit self, take title: Text) -> Term {
  @scanner.expect_token("=")
  @titles[@nodes.size] = title
  @sum()
}

fn Parser.new_name(edit self) -> Text {
  start = @token_start()
  name = @name()
  if @names.has(name) { fail @scanner.error_at(start, "{name} is already defined") }
  name
}

fn Parser.name(edit self) -> Text {
  start = @token_start()
  name: Text = @scanner.eat_word(word_bytes)
  if name.is_empty() or not name[0].is_letter() or is_keyword(name) {
    fail @scanner.error_at(start, "expected a name")
  }

  name
}

// The words of a repeat aren't among these, since no name could be where they are.
fn is_keyword(word: Str) -> Bool { word is "modulus" | "input" | "let" | "output" }

fn Parser.constant(edit self, purpose: Str) -> Constant {
  start = @token_start()
  term = @sum()
  @exact_value(term, purpose, start)
}

fn Parser.number(self, take term: Term, purpose: Str, start: Size) -> Number {
  match take term {
    :number(number) => number
    :node(_) => {
      culprit = if @has_with_names { "an input or a with name" } else { "an input" }
      fail @scanner.error_at(start, "{purpose} can't depend on {culprit}")
    }
  }
}

fn Parser.exact_value(self, take term: Term, purpose: Str, start: Size) -> Constant {
  match @number(term, purpose, start) {
    :exact(value) => value
    :inexact(_, cause) =>
      fail @scanner.error_at(cause.start, "{cause.subject} {cause.flaw.complaint} for {purpose}")
  }
}

fn Parser.sum(edit self) -> Term {
  var total = @product()
  loop {
    is_plus = @scanner.eat_token("+")
    if not is_plus and not @scanner.eat_token("-") { return total }
    start = @token_start()
    next = @product()
    total = if is_plus { @plus(total, next, start) } else { @minus(total, next, start) }
  }
}

fn Parser.product(edit self) -> Term {
  var total = @factor()
  loop {
    is_times = @scanner.eat_token("*")
    if not is_times and not @scanner.eat_token("/") { return total }
    start = @token_start()
    next = @factor()
    total = if is_times { @times(total, next, start) } else { @divide(total, next, start) }
  }
}

// As in mathematics, -x^2 is -(x^2), and 2^3^2 is 2^(3^2).
fn Parser.factor(edit self) -> Term {
  max_depth 1001  // The outermost factor, and 1,000 levels inside it

  if @scanner.eat_token("-") {
    start = @token_start()
    negated = @factor()
    return @minus(:number(:exact(Integer.from_int(0))), negated, start)
  }

  base = @atom()
  if not @scanner.eat_token("^") { return base }

  start = @token_start()
  term = @factor()
  exponent = @exact_value(term, "an exponent", start)
  if exponent.negative {
    fail @scanner.error_at(start, "an exponent can't be negative")
  }

  match base {
    :node(node) => @add_node(:power(node, exponent.magnitude))
    :number(number) => {
      if number is :exact(x) and exact_power(x, exponent) is some(power) {
        return :number(:exact(power))
      }

      cause = number.cause() else Cause { subject: "this power", start }
      node = @inexact_node_of(number)
      @add_inexact_node(:power(node, exponent.magnitude), cause)
    }
  }
}

fn exact_power(base: Integer, exponent: Integer) -> Constant? {
  // The powers of 0, 1 and -1 repeat, from the first one on.
  if base.magnitude.bit_length() <= 1 and not exponent.magnitude.is_zero() {
    return Constant.of(base.pow(if exponent.magnitude.has_bit(0) { 1 } else { 2 }))
  }

  count = try Size.of(try exponent.to_int())
  if i128(base.magnitude.bit_length() - 1) * count > max_bits { return none }
  Constant.of(base.pow(count))
}

fn Parser.atom(edit self) -> Term {
  if @scanner.eat_token("(") {
    inner = @sum()
    @scanner.expect_token(")")
    return inner
  }

  start = @token_start()
  word: Text = @scanner.eat_word(word_bytes)
  if @names.get(word) is some(term) {
    // A `let` may be inexact, so any mistake is where its name is used.
    :number(:inexact(node, cause)) = term else return term
    return :number(:inexact(node, Cause { ..cause, subject: word, start }))
  }

  if word.is_empty() or is_keyword(word) {
    fail @scanner.error_at(start, "expected a number, a name or a parenthesis")
  }

  if not word[0].is_digit() { fail @scanner.error_at(start, "{word} isn't defined") }
  number = parse_number(word) else fail @scanner.error_at(start, "{word} isn't a number")
  exact_term(number.to_integer()) else fail @scanner.error_at(start, "this number is too large")
}

pub fn parse_number(word: Str) -> Nat? {
  if word.strip_prefix("0x") is some(digits) { return Nat.parse_radix(digits, 16, digits.size) }
  Nat.parse_decimal(word, word.size)
}

fn Parser.plus(edit self, take a: Term, take b: Term, start: Size) -> Term {
  if a is :number(:exact(x)) and b is :number(:exact(y)) and exact_term(x.add(y)) is some(sum) {
    return sum
  }

  @combine(a, b, "sum", start, (left, right) => :sum(left, right))
}

fn Parser.minus(edit self, take a: Term, take b: Term, start: Size) -> Term {
  if a is :number(:exact(x))
      and b is :number(:exact(y))
      and exact_term(x.sub(y)) is some(difference) {
    return difference
  }

  @combine(a, b, "difference", start, (left, right) => :difference(left, right))
}

fn Parser.times(edit self, take a: Term, take b: Term, start: Size) -> Term {
  if a is :number(:exact(x)) and b is :number(:exact(y)) and exact_term(x.mul(y)) is some(product) {
    return product
  }

  @combine(a, b, "product", start, (left, right) => :product(left, right))
}

// A quotient of exact numbers is exact if it's whole. Any other is a product with a reciprocal.
fn Parser.divide(edit self, take a: Term, take b: Term, start: Size) -> Term {
  divisor = @number(b, "a divisor", start)
  if divisor is :exact(y) {
    if y.is_zero() { fail @scanner.error_at(start, "can't divide by zero") }
    if a is :number(:exact(x)) and whole_quotient(x, y) is some(quotient) { return quotient }
  }

  cause = divisor.cause()
    else Cause { subject: "this quotient", start, flaw: :fraction, has_large_part: false }
  node = @inexact_node_of(divisor)
  reciprocal = @add_inexact_node(:input(@divisors.size), cause)
  is_dividend_large = a is :number(dividend) and dividend.has_large_part()
  @divisors.push(Divisor { node, start, is_dividend_large })
  @times(a, reciprocal, start)
}

fn whole_quotient(x: Integer, y: Integer) -> Term? {
  division = try x.div_rem_floor(y)
  if not division.remainder.is_zero() { return none }
  exact_term(division.quotient)
}

fn exact_term(take value: Integer) -> Term? { :number(:exact(try Constant.of(value))) }

// Records an operation that has no exact value yet, because it needs an input or is inexact.
fn Parser.combine(
  edit self,
  take a: Term,
  take b: Term,
  kind: Str,
  start: Size,
  operation: fn(Size, Size) -> Node,
) -> Term {
  if a is :number(x) and b is :number(y) {
    first = x.cause() else y.cause() else Cause { subject: "this {kind}", start }
    cause = Cause { ..first, has_large_part: first.has_large_part or y.has_large_part() }
    (left, right) = (@inexact_node_of(x), @inexact_node_of(y))
    return @add_inexact_node(operation(left, right), cause)
  }

  (left, right) = (@node_of(a), @node_of(b))
  @add_node(operation(left, right))
}

fn Number.cause(self) -> Cause? {
  if self is :inexact(_, cause) { cause } else { none }
}

fn Number.has_large_part(self) -> Bool { self is :inexact(_, cause) and cause.has_large_part }

fn Parser.node_of(edit self, take term: Term) -> Size {
  match take term {
    :node(node) => return node
    :number(:exact(value)) => @nodes.push(:constant(value))
    :number(:inexact(inexact_node, _)) => {
      @blanks.push(Blank { node: @nodes.size, inexact_node })
      @nodes.push(:constant(Integer.from_int(0)))
    }
  }

  @nodes.size - 1
}

fn Parser.inexact_node_of(edit self, take number: Number) -> Size {
  match take number {
    :inexact(node, _) => node
    :exact(value) => {
      @inexact_nodes.push(:constant(value))
      @inexact_nodes.size - 1
    }
  }
}

fn Parser.add_node(edit self, take node: Node) -> Term {
  @nodes.push(node)
  :node(@nodes.size - 1)
}

fn Parser.add_inexact_node(edit self, take node: Node, take cause: Cause) -> Term {
  @inexact_nodes.push(node)
  :number(:inexact(@inexact_nodes.size - 1, cause))
}

fn Parser.token_start(edit self) -> Size {
  _ = @scanner.skip_to_token()
  @scanner.offset()
}
