#!/usr/bin/env python3
"""Runs the printed text of routines, and compares it with Python's own arithmetic.

This shares nothing with the program, so it also covers the parser and the printer.
"""
import os
import random
import re
import subprocess

LINE = re.compile(r"(\S+) = (.*?) +# <= (\w+) \((\d+) bits?\)")
rng = random.Random(1)


def generate(text, word, piece):
    """Returns the piece size, and each line's target, code and bound."""
    command = [os.environ["PROGRAM"], "-", "--word", str(word)]
    if piece:
        command += ["--piece", str(piece)]
    listing = subprocess.run(command, input=text, text=True, stdout=subprocess.PIPE, check=True)
    lines = []
    for line in listing.stdout.splitlines():
        if line and not line.startswith("#"):
            target, code, bound, bits = LINE.fullmatch(line).groups()
            assert int(bound, 0).bit_length() == int(bits) <= word, line
            for constant in re.findall(r"(?:^| )(\d\w*)", code):
                assert int(constant, 0) < 2**word, line
            lines.append((target, compile(code, "routine", "eval"), int(bound, 0)))
    return int(re.search(r"# Pieces: (\d+)", listing.stdout)[1]), lines


def run(routine, **inputs):
    """Returns the output that's named r."""
    piece, lines = routine
    words = {
        name: [(value >> at) % 2**piece for at in range(0, 5000, piece)]
        for name, value in inputs.items()
    }
    result = 0
    for target, code, bound in lines:
        words[target] = value = eval(code, {}, words)
        assert 0 <= value <= bound, (target, inputs)
        if target.startswith("r["):
            assert value < 2**piece, (target, inputs)
            result += value << (piece * int(target[2:-1]))
    return result


def compare(modulus, formula, word, piece):
    p = eval(modulus.replace("^", "**"))
    text = f"modulus {modulus} input x input y <= 4 * modulus output r = {formula}"
    routine = generate(text, word, piece)
    pairs = [(x, y) for x in (0, 1, p - 1) for y in (0, p - 1, p, p + 1, 4 * p)]
    pairs += [(rng.randrange(p), rng.randrange(4 * p)) for _ in range(5)]
    for x, y in pairs:
        expected = eval(formula.replace("^", "**")) % p
        assert run(routine, x=x, y=y) == expected, (text, word, piece, x, y)


def is_mersenne_prime(exponent, word, piece):
    routine = generate(f"modulus 2^{exponent} - 1 input s output r = s^2 - 2", word, piece)
    s = 4
    for _ in range(exponent - 2):
        s = run(routine, s=s)
    return s == 0


for modulus in ["2^61 - 1", "2^255 - 19", "2^256 - 2^32 - 977", "2^521 - 1"]:
    for formula in ["y", "x + y", "x - y", "x * y", "-(x - 7 * y)^3 * (y + 0xfffffffff) - x^2"]:
        for word, piece in [(32, 13), (64, 26), (64, 32), (128, 56), (64, None)]:
            compare(modulus, formula, word, piece)

assert [n for n in range(3, 130) if is_mersenne_prime(n, 32, 14)] == [
    3, 5, 7, 13, 17, 19, 31, 61, 89, 107, 127,
]
