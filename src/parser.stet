// Reads a file of formulas. README.md describes the language.
import big { Integer, Nat }
import scan
import ./formulas { Formulas, Input, Node, Output, max_bits }
import ./modulus { Modulus }

const word_bytes = ascii_set_where(c => c is 'a'..='z' | 'A'..='Z' | '0'..='9' | '_')

// The limit lets in 2^max_bits itself.
type Constant = Integer where it.magnitude.bit_length() <= max_bits + 1

// The value of an expression. One that needs no input is worked out exactly, as it's read.
type Term = number(Constant) | node(Size)

type Parser {
  scanner: scan.Scanner,
  modulus: Modulus? = none,
  names: Map<Text, Term> = Map(),
  inputs: List<Input> = [],
  nodes: List<Node> = [],
  outputs: List<Output> = [],
  titles: Map<Size, Text> = Map(),
}

pub fn parse(text: Str) -> Formulas fails scan.ParseError {
  // The scanner ends a line, and so a comment, only at a line feed.
  plain = text.trim_prefix("\u{feff}").replace("\r\n", "\n").replace("\r", "\n")
  var parser = Parser { scanner: scan.new(plain, scan.Comments { line: "#" }) }
  while parser.scanner.skip_to_token() is not none {
    parser.statement() catch TooDeep(_) {
      fail parser.scanner.error("this expression is nested too deeply")
    }
  }

  modulus = parser.modulus else fail parser.scanner.error("the file declares no modulus")
  if parser.outputs.is_empty() { fail parser.scanner.error("the file has no output") }
  Parser { inputs, nodes, outputs, titles, .. } = take parser
  Formulas { modulus, inputs, nodes, outputs, titles }
}

fn Parser.statement(edit self) {
  start = @token_start()
  if @scanner.eat_keyword("modulus", word_bytes) {
    if @modulus is not none {
      fail @scanner.error_at(start, "the modulus is declared twice")
    }

    @declare_modulus()
  } else if @scanner.eat_keyword("input", word_bytes) {
    modulus = @modulus else fail @scanner.error_at(start, "declare the modulus before any input")
    @declare_inputs(modulus.value.to_integer())
  } else if @scanner.eat_keyword("let", word_bytes) {
    _ = @define()
  } else if @scanner.eat_keyword("output", word_bytes) {
    (name, term) = @define()
    node = @node_of(term)
    @outputs.push(Output { name, node })
  } else {
    fail @scanner.error("expected an operator, or modulus, input, let or output")
  }
}

fn Parser.declare_modulus(edit self) {
  start = @token_start()
  value = @constant("the modulus")
  if value.negative {
    fail @scanner.error_at(start, "the modulus can't be negative")
  }

  @modulus = Modulus.of(value.magnitude) else {
    message = "the modulus must be just under a power of two: at least three quarters of it"
    fail @scanner.error_at(start, message)
  }

  @names["modulus"] = :number(value)
}

// Reads `x, y < 100`, in which the limit is for all the names.
fn Parser.declare_inputs(edit self, modulus: Integer) {
  var names = List<Text>()
  loop {
    name = @new_name()
    @titles[@nodes.size] = "Load {name}"
    @names[name] = @add_node(:input(@inputs.size + names.size))
    names.push(name)
    if not @scanner.eat_token(",") { break }
  }

  start = @token_start()
  most = if @scanner.eat_token("<=") {
    @constant("an input's limit")
  } else if @scanner.eat_token("<") {
    @constant("an input's limit").sub_int(1)
  } else {
    modulus.sub_int(1)
  }

  if most.negative {
    fail @scanner.error_at(start, "no number from 0 up is in this range")
  }

  for name in names { @inputs.push(Input { name, most: most.magnitude }) }
}

// Reads `name = expression`.
fn Parser.define(edit self) -> (Text, Term) {
  name = @new_name()
  @scanner.expect_token("=")
  @titles[@nodes.size] = "Work out {name}"
  term = @sum()
  @names[name] = term
  (name, term)
}

fn Parser.new_name(edit self) -> Text {
  start = @token_start()
  name: Text = @scanner.eat_word(word_bytes)
  if name.is_empty() or not name[0].is_letter() or is_keyword(name) {
    fail @scanner.error_at(start, "expected a name")
  }

  if @names.has(name) { fail @scanner.error_at(start, "{name} is already defined") }
  name
}

fn is_keyword(word: Str) -> Bool { word is "modulus" | "input" | "let" | "output" }

fn Parser.constant(edit self, purpose: Str) -> Constant {
  start = @token_start()
  :number(value) = @sum() else fail @scanner.error_at(start, "{purpose} can't depend on an input")
  value
}

fn Parser.sum(edit self) -> Term {
  var total = @product()
  loop {
    is_plus = @scanner.eat_token("+")
    if not is_plus and not @scanner.eat_token("-") { return total }
    start = @token_start()
    next = @product()
    total = if is_plus { @plus(total, next, start) } else { @minus(total, next, start) }
  }
}

fn Parser.product(edit self) -> Term {
  var total = @factor()
  while @scanner.eat_token("*") {
    start = @token_start()
    next = @factor()
    total = @times(total, next, start)
  }

  total
}

// As in mathematics, -x^2 is -(x^2), and 2^3^2 is 2^(3^2).
fn Parser.factor(edit self) -> Term {
  max_depth 1001  // The outermost factor, and 1,000 levels inside it

  if @scanner.eat_token("-") {
    start = @token_start()
    negated = @factor()
    return @minus(:number(Integer.from_int(0)), negated, start)
  }

  base = @atom()
  if not @scanner.eat_token("^") { return base }

  start = @token_start()
  :number(exponent) =
    @factor() else fail @scanner.error_at(start, "an exponent can't depend on an input")

  if exponent.negative {
    fail @scanner.error_at(start, "an exponent can't be negative")
  }

  match base {
    :node(node) => @add_node(:power(node, exponent.magnitude))
    :number(number) => :number(
      exact_power(number, exponent) else fail @scanner.error_at(start, "this power is too large")
    )
  }
}

fn exact_power(base: Integer, exponent: Integer) -> Constant? {
  // The powers of 0, 1 and -1 repeat, from the first one on.
  if base.magnitude.bit_length() <= 1 and not exponent.magnitude.is_zero() {
    return Constant.of(base.pow(if exponent.magnitude.has_bit(0) { 1 } else { 2 }))
  }

  count = try Size.of(try exponent.to_int())
  if i128(base.magnitude.bit_length() - 1) * count > max_bits { return none }
  Constant.of(base.pow(count))
}

fn Parser.atom(edit self) -> Term {
  if @scanner.eat_token("(") {
    inner = @sum()
    @scanner.expect_token(")")
    return inner
  }

  start = @token_start()
  word: Text = @scanner.eat_word(word_bytes)
  if @names.get(word) is some(term) { return term }
  if word.is_empty() or is_keyword(word) {
    fail @scanner.error_at(start, "expected a number, a name or a parenthesis")
  }

  if not word[0].is_digit() { fail @scanner.error_at(start, "{word} isn't defined") }
  number = parse_number(word) else fail @scanner.error_at(start, "{word} isn't a number")
  @number(number.to_integer(), "number", start)
}

fn parse_number(word: Str) -> Nat? {
  if word.strip_prefix("0x") is some(digits) { return Nat.parse_radix(digits, 16, digits.size) }
  Nat.parse_decimal(word, word.size)
}

fn Parser.plus(edit self, take a: Term, take b: Term, start: Size) -> Term {
  if a is :number(x) and b is :number(y) { return @number(x.add(y), "sum", start) }
  (left, right) = (@node_of(a), @node_of(b))
  @add_node(:sum(left, right))
}

fn Parser.minus(edit self, take a: Term, take b: Term, start: Size) -> Term {
  if a is :number(x) and b is :number(y) { return @number(x.sub(y), "difference", start) }
  (left, right) = (@node_of(a), @node_of(b))
  @add_node(:difference(left, right))
}

fn Parser.times(edit self, take a: Term, take b: Term, start: Size) -> Term {
  if a is :number(x) and b is :number(y) { return @number(x.mul(y), "product", start) }
  (left, right) = (@node_of(a), @node_of(b))
  @add_node(:product(left, right))
}

fn Parser.number(self, take value: Integer, kind: Str, start: Size) -> Term {
  :number(Constant.of(value) else fail @scanner.error_at(start, "this {kind} is too large"))
}

fn Parser.node_of(edit self, take term: Term) -> Size {
  match take term {
    :node(node) => node
    :number(number) => {
      @nodes.push(:constant(number))
      @nodes.size - 1
    }
  }
}

fn Parser.add_node(edit self, take node: Node) -> Term {
  @nodes.push(node)
  :node(@nodes.size - 1)
}

fn Parser.token_start(edit self) -> Size {
  _ = @scanner.skip_to_token()
  @scanner.offset()
}
