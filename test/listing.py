#!/usr/bin/env python3
"""Runs the printed text of routines, and compares it with Python's own arithmetic.

This shares nothing with the program, so it also covers the parser and the printer. It works out
each line's bound again from the text alone, so those are checked for every input and every round.
"""
import ast
import collections
import functools
import math
import os
import random
import re
import subprocess

LINE = re.compile(r"(\S+) = (\S+)(?: (\S+) (\S+))? +# <= (\w+) \((\d+) bits?\)")
PIECE = re.compile(r"(\w+)\[(\d+)\]")
REPEAT = re.compile(r"repeat (\d+) \{")
KINDS = {"*": "product", "+": "sum", "-": "difference", ">>": "shift", "&": "mask"}
rng = random.Random(1)


class CallDivide(ast.NodeTransformer):
    """Turns `a / b` into `divide(a, b)`, after Python has bound the operators."""

    def visit_BinOp(self, node):
        self.generic_visit(node)
        if not isinstance(node.op, ast.Div):
            return node
        return ast.Call(ast.Name("divide", ast.Load()), [node.left, node.right], [])


@functools.cache
def compiled(expression):
    tree = CallDivide().visit(ast.parse(expression.replace("^", "**"), mode="eval"))
    return compile(ast.fix_missing_locations(tree), "formula", "eval")


def evaluate(expression, values):
    def divide(a, b):
        return a // b if a % b == 0 else a * pow(b, -1, values["modulus"])

    return eval(compiled(expression), {"divide": divide}, values)


def counted(count, noun):
    return f"{count:,} {noun}" + "s" * (count != 1)


def spell(keyword, name, expression):
    if keyword != "repeat":
        return f"{keyword} {name} = {expression}"
    count, (starts, body) = name, expression
    names = ", ".join(f"{name} = {start}" for name, start in starts.items())
    return f"repeat {count} with {names} {{ {' '.join(spell(*formula) for formula in body)} }}"


def work_out(formulas, values, modulus):
    """Adds the names that the formulas define to `values`, and returns each `next`."""
    nexts = {}
    for keyword, name, expression in formulas:
        if keyword == "repeat":
            count, (starts, body) = name, expression
            values |= {name: evaluate(start, values) % modulus for name, start in starts.items()}
            for _ in range(count):
                values |= work_out(body, dict(values), modulus)
        else:
            (nexts if keyword == "next" else values)[name] = evaluate(expression, values) % modulus
    return nexts


class Routine:
    """What's printed for a file. Each formula is a keyword, a name and an expression.

    A repeat has its count in place of a name, and then its starting values and its formulas.
    """

    def __init__(self, modulus, limits, formulas, word, piece):
        self.modulus, self.limits, self.formulas = evaluate(modulus, {}), limits, formulas
        self.outputs = [name for keyword, name, _ in formulas if keyword == "output"]
        self.word = word
        file = [f"modulus {modulus}"]
        for name, most in limits.items():
            file.append(f"input {name}" + f" <= {most}" * (most != self.modulus - 1))
        file += [spell(*formula) for formula in formulas]
        command = [os.environ["PROGRAM"], "-", "--word", str(word)]
        if piece:
            command += ["--piece", str(piece)]
        self.command, self.file, self.case = command, file, (file, word, piece)
        self.text = subprocess.run(
            command, input="\n".join(file), text=True, capture_output=True, check=True
        ).stdout
        self.piece = piece or int(re.search(r"# Pieces: (\d+)", self.text)[1])
        self.check_header()
        self.read_lines()

    def check_header(self):
        header = self.text.split("\n\n")[0]
        header = re.sub(r"\b0x\w+", lambda number: str(int(number[0], 0)), header)
        bits = self.modulus.bit_length()
        assert header.splitlines() == [
            f"# Modulus: 2^{bits} - {2**bits - self.modulus}",
            f"# Words: {self.word} bits, unsigned",
            f"# Pieces: {counted(self.piece, 'bit')}, lowest first",
        ] + [f"# Input {name}: 0 to {most}" for name, most in self.limits.items()], self.case

    def read_lines(self):
        """Splits the lines into blocks, each with the number of times that it's run."""
        self.blocks, self.bounds = [(1, [])], {}
        operators, read = collections.Counter(), set()
        is_in_round, held, gone = False, set(), set()
        for line in self.text.splitlines():
            if not line or line.startswith("#"):
                continue
            if count := REPEAT.fullmatch(line):
                assert not is_in_round, self.case
                is_in_round = True
                self.blocks.append((int(count[1]), []))
                continue
            if line == "}":
                # The round has set just the pieces that were set before it.
                targets = {target for target, _, _ in self.blocks[-1][1]}
                assert is_in_round and held == set(filter(PIECE.fullmatch, targets)), self.case
                is_in_round, held, gone = False, set(), gone | (targets - held)
                self.blocks.append((1, []))
                continue

            target, a, operator, b, bound, bits = LINE.fullmatch(line).groups()
            bound = int(bound, 0)
            assert bound.bit_length() == int(bits) <= self.word, (self.case, line)
            assert not {a, b} & gone, (self.case, line)
            if self.is_held(target):
                # A piece has one bound, which each value that it's set to keeps.
                assert self.bound_of_line(a, operator, b) <= bound, (self.case, line)
                earlier = bound if is_in_round else None
                assert self.bounds.get(target) == earlier, (self.case, line)
                held.add(target)
            else:
                assert bound == self.bound_of_line(a, operator, b), (self.case, line)
                assert target not in self.bounds, (self.case, line)
            self.bounds[target] = bound
            code = f"{a} {operator} {b}" if operator else a
            self.blocks[-1][1].append((target, compile(code, "routine", "eval"), bound))
            operators[operator] += 1
            read |= {a, b}

        # Every step is used, and the rest of the lines are each output's pieces, in order.
        assert not is_in_round and not held, self.case
        count = -(-self.modulus.bit_length() // self.piece)
        targets = [target for target in self.bounds if not self.is_held(target)]
        steps = [target for target in targets if target.startswith("_")]
        assert steps == [f"_{at}" for at in range(len(steps))] and set(steps) <= read, self.case
        assert targets[len(steps):] == [
            f"{name}[{at}]" for name in self.outputs for at in range(count)
        ], self.case
        for name in self.outputs:
            assert f"\n# Output {name}\n{name}[0] = " in self.text, self.case

        fullest = max((self.bounds[step].bit_length() for step in steps), default=0)
        is_cut = any(count > 20 for count, _ in self.blocks)
        cut = ", with repeats cut short after 20 rounds" * is_cut
        trials = "200 trials" if self.limits else "1 trial"
        assert self.text.splitlines()[-3:] == [
            "# " + ", ".join(counted(operators[sign], kind) for sign, kind in KINDS.items()),
            f"# The fullest word uses {fullest} of its {self.word} bits.",
            f"# Agreed with slow arithmetic in {trials}{cut}.",
        ], self.case

    def is_held(self, word):
        """Whether this is a piece of a `with` name."""
        piece = PIECE.fullmatch(word)
        return piece and piece[1] not in self.limits and piece[1] not in self.outputs

    def steps_run(self):
        return sum(
            count for count, lines in self.blocks for target, _, _ in lines if target[0] == "_"
        )

    def bound_of(self, operand):
        if operand.startswith("_") or self.is_held(operand):
            return self.bounds[operand]
        if loaded := PIECE.fullmatch(operand):
            most = min(self.limits[loaded[1]] >> int(loaded[2]) * self.piece, 2**self.piece - 1)
            assert most > 0, (self.case, operand)
            return most
        assert int(operand, 0) < 2**self.word, (self.case, operand)
        return int(operand, 0)

    def bound_of_line(self, a, operator, b):
        most = self.bound_of(a)
        if operator == "+":
            return most + self.bound_of(b)
        if operator == "*":
            return most * self.bound_of(b)
        if operator == "&":
            return min(most, self.bound_of(b))
        if operator == "-":
            assert int(a, 0) >= self.bound_of(b), (self.case, a, b)
        if operator == ">>":
            assert int(b) < self.word, (self.case, a, b)
            return most >> int(b)
        return most

    def run(self, **inputs):
        """Returns each output, by its name."""
        words = {
            name: [
                (inputs[name] >> at) % 2**self.piece
                for at in range(0, most.bit_length(), self.piece)
            ]
            for name, most in self.limits.items()
        }
        results = dict.fromkeys(self.outputs, 0)
        for count, lines in self.blocks:
            for target, code, bound in lines * count:
                words[target] = value = eval(code, {}, words)
                assert 0 <= value <= bound, (self.case, target, inputs)
                if not (piece := PIECE.fullmatch(target)):
                    continue
                assert value < 2**self.piece, (self.case, target, inputs)
                if piece[1] in results:
                    results[piece[1]] += value << (self.piece * int(piece[2]))
                else:
                    words.setdefault(piece[1], {})[int(piece[2])] = value
        return results

    def expected(self, inputs):
        values = dict(inputs, modulus=self.modulus)
        work_out(self.formulas, values, self.modulus)
        return {name: values[name] for name in self.outputs}

    def compare(self, **inputs):
        assert self.run(**inputs) == self.expected(inputs), (self.case, inputs)

    def compare_run_option(self, **inputs):
        command = self.command + ["--run"]
        for name, value in inputs.items():
            command += ["--set", f"{name}={rng.choice([str, hex])(value)}"]
        printed = subprocess.run(
            command, input="\n".join(self.file), text=True, capture_output=True, check=True
        ).stdout
        lines = [f"{name} = {value}\n" for name, value in self.expected(inputs).items()]
        assert printed == "".join(lines), (self.case, inputs)


def compare(modulus, formula, word, piece):
    p = evaluate(modulus, {})
    routine = Routine(modulus, {"x": p - 1, "y": 4 * p}, [("output", "r", formula)], word, piece)
    pairs = [(x, y) for x in (0, 1, p - 1) for y in (0, p - 1, p, p + 1, 4 * p)]
    pairs += [(rng.randrange(p), rng.randrange(4 * p)) for _ in range(5)]
    for x, y in pairs:
        routine.compare(x=x, y=y)


def random_divisors(modulus):
    """Returns some constants that any formula can be divided by."""
    numbers = [1, 2, 3, modulus - 1, modulus + 2] + [rng.getrandbits(n) for n in [4, 12, 70, 200]]
    a, b = rng.choices([n for n in numbers if math.gcd(n, modulus) == 1], k=2)
    return [str(a), f"-{b}", f"{a}^2", f"({a} / {b})", f"(modulus - {b})"]


def random_expression(names, depth, divisors):
    """Leaves out most parentheses, so that the parser has to bind operators as Python does."""
    if depth == 0:
        number = rng.getrandbits(rng.choice([2, 12, 70]))
        return rng.choice(names * 3 + [str(number), hex(number), "modulus"])
    a = random_expression(names, depth - 1, divisors)
    if divisors and rng.random() < 0.4:
        return f"{a} / {rng.choice(divisors)}"
    b = random_expression(names, rng.randrange(depth), divisors)
    power = f"{rng.choice([f'({a})', random_expression(names, 0, divisors)])}^{rng.randrange(4)}"
    return rng.choice([f"{a} + {b}", f"{a} - {b}", f"{a} * {b}", f"({a})", f"-{a}", power])


def random_repeat(names, prefix, divisors):
    """Its names may swap, stay as they are or go unused. It adds them to `names`."""
    starts = {
        f"{prefix}{letter}": random_expression(names, rng.randrange(2), divisors)
        for letter in "abc"[: rng.randint(1, 3)]
    }
    names += starts
    inner, body = names + list(starts), []
    for at in range(rng.randrange(3)):
        body.append(("let", f"inner{at}", random_expression(inner, rng.randrange(3), divisors)))
        inner.append(f"inner{at}")
    for name in rng.sample(list(starts), len(starts)):
        body.append(("next", name, random_expression(inner, rng.randrange(3), divisors)))
    return "repeat", rng.choice([0, 1, 2, 3, 20, 21, 30]), (starts, body)


def compare_random_file(with_repeats=False, with_divisions=False):
    """Tries a file with several inputs and outputs, which may use, repeat or ignore each other."""
    bits = rng.choice([2, 8, 31, 64, 89])
    gap = rng.choice([1, rng.randint(1, 2 ** (bits - 2))])
    p = 2**bits - gap
    limits = {
        name: rng.choice([p - 1, p - 1, p, rng.randrange(2), rng.getrandbits(bits + 9)])
        for name in ["x", "y2", "Z_z"][: rng.randint(0, 3)]
    }
    names, formulas = list(limits), []
    divisors = random_divisors(p) if with_divisions else []
    for at, keyword in enumerate(rng.choices(["let", "output"], k=3) + ["output"]):
        while with_repeats and rng.random() < 0.4:
            formulas.append(random_repeat(names, f"w{len(formulas)}", divisors))
        expression = random_expression(names, rng.randrange(4), divisors)
        formulas.append((keyword, f"v{9 - at}", expression))
        names.append(f"v{9 - at}")
    word = rng.choice([16, 32, 64])
    piece = rng.choice([None, word // 2, rng.randint(word // 4, word // 2)])
    routine = Routine(f"2^{bits} - {gap}", limits, formulas, word, piece)
    routine.compare(**limits)
    routine.compare_run_option(**{name: rng.randint(0, most) for name, most in limits.items()})
    for _ in range(8):
        routine.compare(**{
            name: rng.choice([0, most, rng.randint(0, most)]) for name, most in limits.items()
        })


def check_chosen_piece(modulus, formulas, word):
    """The chosen size runs the fewest steps of those that are tried, and wins ties if larger."""
    p = evaluate(modulus, {})
    file = (modulus, {"x": p - 1, "y": p - 1}, formulas, word)
    largest, lengths = min(word - 1, p.bit_length()), {}
    for piece in range(largest, min(-(-word // 4), largest) - 1, -1):
        try:
            lengths[piece] = Routine(*file, piece).steps_run()
        except subprocess.CalledProcessError as refusal:
            assert refusal.returncode == 1 and 2 * piece > word and not refusal.stdout, file
    assert Routine(*file, None).piece == min(lengths, key=lengths.get), (file, lengths)


def check_large_constant(modulus, word):
    """A constant that's too large to work out gives the listing of its remainder."""
    p = evaluate(modulus, {})
    base, term = rng.randint(-p, p) * 4 + 2, rng.randint(-p, p)
    exponent = 2**40 + rng.getrandbits(300)
    large = f"({term} - 7 * ({base})^{exponent})"
    remainder = (term - 7 * pow(base, exponent, p)) % p
    first, second = (
        Routine(modulus, {"x": p - 1}, [("output", "r", f"x * {c} - {c}^2")], word, None).text
        for c in (large, remainder)
    )
    assert first == second, (modulus, large)


def is_mersenne_prime(exponent, word, piece):
    formulas = [("output", "r", "s^2 - 2")]
    routine = Routine(f"2^{exponent} - 1", {"s": 2**exponent - 2}, formulas, word, piece)
    s = 4
    for _ in range(exponent - 2):
        s = routine.run(s=s)["r"]
    return s == 0


for modulus in ["2^61 - 1", "2^255 - 19", "2^256 - 2^32 - 977", "2^521 - 1"]:
    for formula in ["y", "x + y", "x - y", "x * y", "-(x - 7 * y)^3 * (y + 0xfffffffff) - x^2"]:
        for word, piece in [(32, 13), (64, 26), (64, 32), (128, 56), (64, None)]:
            compare(modulus, formula, word, piece)

for modulus in ["2^5 - 3", "2^21 - 9", "2^89 - 1"]:
    for formula in ["x", "x + y", "x * y", "(x - y)^9"]:
        for word in [7, 16, 32]:
            check_chosen_piece(modulus, [("output", "r", formula)], word)

for count in [1, 2, 5, 10**9]:
    for start, formula in [("x * y", "s + x"), ("x - y", "s^2 - 2")]:
        repeat = ("repeat", count, ({"s": start}, [("next", "s", formula)]))
        check_chosen_piece("2^89 - 1", [repeat, ("output", "r", "s")], 32)

for modulus in ["2^2 - 1", "2^8 - 2", "2^64 - 59", "2^255 - 19"]:
    for word in [16, 64]:
        check_large_constant(modulus, word)

for _ in range(300):
    compare_random_file()

for _ in range(200):
    compare_random_file(with_repeats=True)

for modulus in ["2^127 - 1", "2^130 - 5", "2^256 - 2^224 + 2^192 + 2^96 - 1"]:
    p = evaluate(modulus, {})
    body = [("next", "a", "b"), ("next", "b", "a^2 - x * b"), ("next", "c", "3 * c - a")]
    formulas = [("repeat", 30, ({"a": "x", "b": "-x", "c": "1"}, body)), ("output", "r", "c")]
    for word, piece in [(32, 13), (64, 26), (64, 32), (64, None)]:
        routine = Routine(modulus, {"x": 4 * p}, formulas, word, piece)
        for x in [0, p - 1, 4 * p]:
            routine.compare(x=x)

for at in range(200):
    compare_random_file(with_repeats=at % 2 == 1, with_divisions=True)

assert [n for n in range(3, 130) if is_mersenne_prime(n, 32, 14)] == [
    3, 5, 7, 13, 17, 19, 31, 61, 89, 107, 127,
]
