"""Draws files of formulas, the same ones every time. For listing.py."""
import math
import random

from formula_file import File, Formula, Repeat

rng = random.Random(1)


def random_file(with_repeats, with_divisions):
    """It has several inputs and outputs, which may use, repeat or ignore each other."""
    bits = rng.choice([2, 8, 31, 64, 89])
    gap = rng.choice([1, rng.randint(1, 2 ** (bits - 2))])
    p = 2**bits - gap
    limits = {
        name: rng.choice([p - 1, p - 1, p, rng.randrange(2), rng.getrandbits(bits + 9)])
        for name in ["x", "y2", "Z_z"][: rng.randint(0, 3)]
    }
    names, statements = list(limits), []
    divisors = random_divisors(p) if with_divisions else []
    for at, keyword in enumerate(rng.choices(["let", "output"], k=3) + ["output"]):
        while with_repeats and rng.random() < 0.4:
            statements.append(random_repeat(names, f"w{len(statements)}", divisors))
        expression = random_expression(names, rng.randrange(4), divisors)
        statements.append(Formula(keyword, f"v{9 - at}", expression))
        names.append(f"v{9 - at}")
    return File(f"2^{bits} - {gap}", limits, statements)


def random_divisors(modulus):
    """Returns some constants that any formula can be divided by."""
    numbers = [1, 2, 3, modulus - 1, modulus + 2] + [rng.getrandbits(n) for n in [4, 12, 70, 200]]
    a, b = rng.choices([n for n in numbers if math.gcd(n, modulus) == 1], k=2)
    return [str(a), f"-{b}", f"{a}^2", f"({a} / {b})", f"(modulus - {b})"]


def random_expression(names, depth, divisors):
    """Leaves out most parentheses, so that the parser has to bind operators as Python does."""
    if depth == 0:
        number = rng.getrandbits(rng.choice([2, 12, 70]))
        return rng.choice(names * 3 + [str(number), hex(number), "modulus"])
    a = random_expression(names, depth - 1, divisors)
    if divisors and rng.random() < 0.4:
        return f"{a} / {rng.choice(divisors)}"
    b = random_expression(names, rng.randrange(depth), divisors)
    power = f"{rng.choice([f'({a})', random_expression(names, 0, divisors)])}^{rng.randrange(4)}"
    return rng.choice([f"{a} + {b}", f"{a} - {b}", f"{a} * {b}", f"({a})", f"-{a}", power])


def random_repeat(names, prefix, divisors):
    """Its names may swap, stay as they are or go unused. It adds them to `names`."""
    starts = {
        f"{prefix}{letter}": random_expression(names, rng.randrange(2), divisors)
        for letter in "abc"[: rng.randint(1, 3)]
    }
    names += starts
    inner, body = names + list(starts), []
    for at in range(rng.randrange(3)):
        expression = random_expression(inner, rng.randrange(3), divisors)
        body.append(Formula("let", f"inner{at}", expression))
        inner.append(f"inner{at}")
    for name in rng.sample(list(starts), len(starts)):
        body.append(Formula("next", name, random_expression(inner, rng.randrange(3), divisors)))
    return Repeat(rng.choice([0, 1, 2, 3, 20, 21, 30]), starts, body)
