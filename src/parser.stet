// The grammar of a file of formulas, which README.md describes. This module checks the names and
// the declarations, and hands each formula's operations to `Written`.
import big { Integer, Nat }
import scan
import ./constants { Constant, Exact, Mistake }
import ./formulas { Formulas, Input, Rounds, max_rounds }
import ./modulus { Modulus }
import ./written { Term, Written }

const word_bytes = ascii_set_where(c => c is 'a'..='z' | 'A'..='Z' | '0'..='9' | '_')

type Parser {
  scanner: scan.Scanner,
  modulus: Modulus? = none,
  inputs: List<Input> = [],
  names: Map<Text, Term> = Map(),
  has_with_names: Bool = false,
  written: Written = Written(),
}

pub fn parse(text: Str) -> Formulas fails scan.ParseError {
  // However a constant is written, a round or a trial is left with just its remainder to work on.
  claim if succeeds { result.has_reduced_constants() }

  // The scanner ends a line, and so a comment, only at a line feed.
  plain = text.trim_prefix("\u{feff}").replace("\r\n", "\n").replace("\r", "\n")
  var parser = Parser { scanner: scan.new(plain, scan.Comments { line: "#" }) }
  parser.file() catch e {
    match e {
      scan.ParseError(error) => fail error
      Mistake(mistake) => fail parser.scanner.error_at(mistake.start, mistake.message)
      TooDeep(_) => fail parser.scanner.error("this expression is nested too deeply")
    }
  }
}

fn Parser.file(edit self) -> Formulas {
  while @scanner.skip_to_token() is not none { @statement() }

  modulus = @modulus else fail @scanner.error("the file declares no modulus")
  if not @written.has_output() { fail @scanner.error("the file has no output") }
  replace(edit @written, Written()).finish(modulus, @inputs)
}

fn Parser.statement(edit self) {
  start = @token_start()
  if @scanner.eat_keyword("modulus", word_bytes) {
    if @modulus is not none {
      fail @scanner.error_at(start, "the modulus is declared twice")
    }

    @declare_modulus()
  } else if @scanner.eat_keyword("input", word_bytes) {
    modulus = @modulus else fail @scanner.error_at(start, "declare the modulus before any input")
    @declare_inputs(modulus.value.to_integer())
  } else if @scanner.eat_keyword("let", word_bytes) {
    _ = @define()
  } else if @scanner.eat_keyword("output", word_bytes) {
    (name, term) = @define()
    @written.add_output(name, term)
  } else if @scanner.eat_keyword("repeat", word_bytes) {
    if @modulus is none {
      fail @scanner.error_at(start, "declare the modulus before any repeat")
    }

    @repeat()
  } else {
    fail @scanner.error("expected an operator, or modulus, input, let, repeat or output")
  }
}

fn Parser.declare_modulus(edit self) {
  start = @token_start()
  value = @exact("the modulus")
  if value.negative {
    fail @scanner.error_at(start, "the modulus can't be negative")
  }

  @modulus = Modulus.of(value.magnitude) else {
    message = "the modulus must be just under a power of two: at least three quarters of it"
    fail @scanner.error_at(start, message)
  }

  @names["modulus"] = :constant(:exact(value))
}

// Reads `x, y < 100`, in which the limit is for all the names.
fn Parser.declare_inputs(edit self, modulus: Integer) {
  var names = List<Text>()
  loop {
    name = @new_name()
    @names[name] = @written.add_input(name, @inputs.size + names.size)
    names.push(name)
    if not @scanner.eat_token(",") { break }
  }

  start = @token_start()
  most = if @scanner.eat_token("<=") {
    @exact("an input's limit")
  } else if @scanner.eat_token("<") {
    @exact("an input's limit").sub_int(1)
  } else {
    modulus.sub_int(1)
  }

  if most.negative {
    fail @scanner.error_at(start, "no number from 0 up is in this range")
  }

  for name in names { @inputs.push(Input { name, most: most.magnitude }) }
}

// Reads `5 with a = x, b = y { … }`.
fn Parser.repeat(edit self) {
  count = @round_count()
  if not @scanner.eat_keyword("with", word_bytes) {
    fail @scanner.error("expected an operator, or with")
  }

  starts = @starting_values()
  names = starts.keys()
  first = @written.node_count()
  @has_with_names = true
  for at, term in @written.begin_round(names) { @names[names[at]] = term }
  nexts = @round(names)
  for at, term in @written.end_repeat(count, first, names, starts.values(), nexts) {
    @names[names[at]] = term
  }
}

// Returns none for a count of 0.
fn Parser.round_count(edit self) -> Rounds? {
  start = @token_start()
  count = @exact("a count")
  if count.negative { fail @scanner.error_at(start, "a count can't be negative") }
  if count.to_int() is some(rounds) and rounds <= max_rounds { return Rounds.of(rounds) }
  fail @scanner.error_at(start, "this count is too large: the most is {max_rounds.with_commas()}")
}

// Reads `a = x, b = y`, and returns each name's node. It leaves the names undefined, so that no
// starting value can use one.
fn Parser.starting_values(edit self) -> Map<Text, Size> {
  var starts = Map<Text, Size>()
  loop {
    start = @token_start()
    name = @new_name()
    if starts.has(name) { fail @scanner.error_at(start, "{name} is already defined") }
    term = @formula("Work out the first {name}")
    starts[name] = @written.node_of(term)
    if not @scanner.eat_token(",") { return starts }
  }
}

// Reads the braces, and returns the node of each name's `next`.
fn Parser.round(edit self, names: [Text]) -> List<Size> {
  @scanner.expect_token("\{")
  var waiting = Set.of(names), nexts = Map<Text, Size>(), inner_names = List<Text>()
  loop {
    start = @token_start()
    if @scanner.eat_keyword("let", word_bytes) {
      inner_names.push(@define().0)
    } else if @scanner.eat_keyword("next", word_bytes) {
      name_start = @token_start()
      name = @name()
      if not waiting.swap_remove(name) {
        problem = if nexts.has(name) { "already has a next" } else { "isn't this repeat's to set" }
        fail @scanner.error_at(name_start, "{name} {problem}")
      }

      term = @formula("Work out the next {name}")
      nexts[name] = @written.node_of(term)
    } else if @scanner.eat_token("}") {
      for name in inner_names { _ = @names.swap_remove(name) }
      return names.map(
        name => nexts.get(name) else fail @scanner.error_at(start, "{name} has no next")
      )
    } else {
      fail @scanner.error("expected an operator, or let, next or }")
    }
  }
}

// Reads `name = expression`.
fn Parser.define(edit self) -> (Text, Term) {
  name = @new_name()
  term = @formula("Work out {name}")
  @names[name] = term
  (name, term)
}

// Reads `= expression`.
fn Parser.formula(edit self, take title: Text) -> Term {
  @scanner.expect_token("=")
  @written.begin_statement(title)
  @sum()
}

fn Parser.new_name(edit self) -> Text {
  start = @token_start()
  name = @name()
  if @names.has(name) { fail @scanner.error_at(start, "{name} is already defined") }
  name
}

fn Parser.name(edit self) -> Text {
  start = @token_start()
  name: Text = @scanner.eat_word(word_bytes)
  if name.is_empty() or not name[0].is_letter() or is_keyword(name) {
    fail @scanner.error_at(start, "expected a name")
  }

  name
}

// The words of a repeat aren't among these, since no name could be where they are.
fn is_keyword(word: Str) -> Bool { word is "modulus" | "input" | "let" | "output" }

fn Parser.exact(edit self, purpose: Str) -> Exact {
  start = @token_start()
  term = @sum()
  @as_constant(term, purpose, start).exact_value(purpose)
}

fn Parser.as_constant(self, take term: Term, purpose: Str, start: Size) -> Constant {
  match take term {
    :constant(constant) => constant
    :node(_) => {
      culprit = if @has_with_names { "an input or a with name" } else { "an input" }
      fail @scanner.error_at(start, "{purpose} can't depend on {culprit}")
    }
  }
}

fn Parser.sum(edit self) -> Term {
  var total = @product()
  loop {
    is_plus = @scanner.eat_token("+")
    if not is_plus and not @scanner.eat_token("-") { return total }
    start = @token_start()
    next = @product()
    total = @written.combine(if is_plus { :sum } else { :difference }, total, next, start)
  }
}

fn Parser.product(edit self) -> Term {
  var total = @factor()
  loop {
    is_times = @scanner.eat_token("*")
    if not is_times and not @scanner.eat_token("/") { return total }
    start = @token_start()
    next = @factor()
    total = if is_times {
      @written.combine(:product, total, next, start)
    } else {
      @written.divide(total, @as_constant(next, "a divisor", start), start)
    }
  }
}

// As in mathematics, -x^2 is -(x^2), and 2^3^2 is 2^(3^2).
fn Parser.factor(edit self) -> Term {
  max_depth 1001  // The outermost factor, and 1,000 levels inside it

  if @scanner.eat_token("-") {
    start = @token_start()
    negated = @factor()
    return @written.combine(:difference, :constant(:exact(Integer.from_int(0))), negated, start)
  }

  base = @atom()
  if not @scanner.eat_token("^") { return base }

  start = @token_start()
  term = @factor()
  exponent = @as_constant(term, "an exponent", start).exact_value("an exponent")
  if exponent.negative {
    fail @scanner.error_at(start, "an exponent can't be negative")
  }

  @written.power(base, exponent.magnitude, start)
}

fn Parser.atom(edit self) -> Term {
  if @scanner.eat_token("(") {
    inner = @sum()
    @scanner.expect_token(")")
    return inner
  }

  start = @token_start()
  word: Text = @scanner.eat_word(word_bytes)
  if @names.get(word) is some(term) {
    :constant(constant) = term else return term
    return :constant(constant.used_as(word, start))
  }

  if word.is_empty() or is_keyword(word) {
    fail @scanner.error_at(start, "expected a number, a name or a parenthesis")
  }

  if not word[0].is_digit() { fail @scanner.error_at(start, "{word} isn't defined") }
  number = parse_number(word) else fail @scanner.error_at(start, "{word} isn't a number")
  value =
    Exact.of(number.to_integer()) else fail @scanner.error_at(start, "this number is too large")
  :constant(:exact(value))
}

pub fn parse_number(word: Str) -> Nat? {
  if word.strip_prefix("0x") is some(digits) { return Nat.parse_radix(digits, 16, digits.size) }
  Nat.parse_decimal(word, word.size)
}

fn Parser.token_start(edit self) -> Size {
  _ = @scanner.skip_to_token()
  @scanner.offset()
}
