#!/usr/bin/env python3
"""Runs the printed text of routines, and compares it with Python's own arithmetic.

This and its helpers share nothing with the program, so they also cover the parser and the printer.
Each function whose name begins with `test_` is one test, and they run in order.

- formula_file.py writes a file of formulas, and works out what it should give.
- random_files.py draws such files.
- printed_routine.py reads a listing, and runs it.
- text_checks.py checks a listing's bounds, layout, header and summary from its text alone.
"""
import os
import subprocess
import sys

from formula_file import File, Formula, Repeat, evaluate
from printed_routine import Routine
from random_files import random_file, rng
from text_checks import check_text

latest_run = None  # What a failure reports


def run_program(file, word, piece, options=()):
    global latest_run
    arguments = ["-", "--word", str(word), *(["--piece", str(piece)] if piece else []), *options]
    latest_run = f"{' '.join(arguments)}\n{file}"
    command = [os.environ["PROGRAM"], *arguments]
    return subprocess.run(
        command, input=str(file), text=True, capture_output=True, check=True
    ).stdout


def checked_routine(file, word, piece):
    """Returns the routine that's printed. With None for `piece`, the program chooses the size."""
    routine = Routine(run_program(file, word, piece))
    assert piece in (None, routine.piece)
    check_text(routine, file, word)
    return routine


def compare(routine, file, inputs):
    assert routine.run(file, inputs) == file.expected(inputs), inputs


def compare_run_option(file, word, piece, inputs):
    options = ["--run"]
    for name, value in inputs.items():
        options += ["--set", f"{name}={rng.choice([str, hex])(value)}"]
    lines = [f"{name} = {value}\n" for name, value in file.expected(inputs).items()]
    assert run_program(file, word, piece, options) == "".join(lines)


def compare_formula(modulus, formula, word, piece):
    """Tries a formula in x and y, at the edges of their ranges and between them."""
    p = evaluate(modulus, {})
    file = File(modulus, {"x": p - 1, "y": 4 * p}, [Formula("output", "r", formula)])
    routine = checked_routine(file, word, piece)
    pairs = [(x, y) for x in (0, 1, p - 1) for y in (0, p - 1, p, p + 1, 4 * p)]
    pairs += [(rng.randrange(p), rng.randrange(4 * p)) for _ in range(5)]
    for x, y in pairs:
        compare(routine, file, {"x": x, "y": y})


def compare_random_file(with_repeats=False, with_divisions=False):
    """Tries both the listing and `--run`."""
    file = random_file(with_repeats, with_divisions)
    word = rng.choice([16, 32, 64])
    piece = rng.choice([None, word // 2, rng.randint(word // 4, word // 2)])
    routine = checked_routine(file, word, piece)
    limits = file.limits.items()
    compare(routine, file, file.limits)
    compare_run_option(file, word, piece, {name: rng.randint(0, most) for name, most in limits})
    for _ in range(8):
        inputs = {name: rng.choice([0, most, rng.randint(0, most)]) for name, most in limits}
        compare(routine, file, inputs)


def check_chosen_piece(modulus, statements, word):
    """The chosen size runs the fewest steps of those that are tried, and wins ties if larger."""
    p = evaluate(modulus, {})
    file = File(modulus, {"x": p - 1, "y": p - 1}, statements)
    largest, lengths = min(word - 1, p.bit_length()), {}
    for piece in range(largest, min(-(-word // 4), largest) - 1, -1):
        try:
            lengths[piece] = checked_routine(file, word, piece).steps_run()
        except subprocess.CalledProcessError as refusal:
            assert refusal.returncode == 1 and 2 * piece > word and not refusal.stdout
    assert checked_routine(file, word, None).piece == min(lengths, key=lengths.get), lengths


def check_large_constant(modulus, word):
    p = evaluate(modulus, {})
    base, term = rng.randint(-p, p) * 4 + 2, rng.randint(-p, p)
    exponent = 2**40 + rng.getrandbits(300)
    large = f"({term} - 7 * ({base})^{exponent})"
    remainder = (term - 7 * pow(base, exponent, p)) % p

    def listing_with(constant):
        formula = Formula("output", "r", f"x * {constant} - {constant}^2")
        return checked_routine(File(modulus, {"x": p - 1}, [formula]), word, None).text

    assert listing_with(large) == listing_with(remainder), large


def is_mersenne_prime(exponent, word, piece):
    """Makes the Lucas-Lehmer test, with each round's output as the next one's input."""
    file = File(f"2^{exponent} - 1", {"s": 2**exponent - 2}, [Formula("output", "r", "s^2 - 2")])
    routine = checked_routine(file, word, piece)
    s = 4
    for _ in range(exponent - 2):
        s = routine.run(file, {"s": s})["r"]
    return s == 0


def test_well_known_moduli_on_common_machines():
    formulas = ["y", "x + y", "x - y", "x * y", "-(x - 7 * y)^3 * (y + 0xfffffffff) - x^2"]
    for modulus in ["2^61 - 1", "2^255 - 19", "2^256 - 2^32 - 977", "2^521 - 1"]:
        for formula in formulas:
            for word, piece in [(32, 13), (64, 26), (64, 32), (128, 56), (64, None)]:
                compare_formula(modulus, formula, word, piece)


def test_the_chosen_piece_runs_the_fewest_steps():
    for modulus in ["2^5 - 3", "2^21 - 9", "2^89 - 1"]:
        for formula in ["x", "x + y", "x * y", "(x - y)^9"]:
            for word in [7, 16, 32]:
                check_chosen_piece(modulus, [Formula("output", "r", formula)], word)


def test_the_choice_of_piece_counts_every_round():
    for count in [1, 2, 5, 10**9]:
        for start, formula in [("x * y", "s + x"), ("x - y", "s^2 - 2")]:
            repeat = Repeat(count, {"s": start}, [Formula("next", "s", formula)])
            check_chosen_piece("2^89 - 1", [repeat, Formula("output", "r", "s")], 32)


def test_a_large_constant_gives_the_listing_of_its_remainder():
    for modulus in ["2^2 - 1", "2^8 - 2", "2^64 - 59", "2^255 - 19"]:
        for word in [16, 64]:
            check_large_constant(modulus, word)


def test_random_files():
    for _ in range(300):
        compare_random_file()


def test_random_files_with_repeats():
    for _ in range(200):
        compare_random_file(with_repeats=True)


def test_wide_names_that_feed_one_another_from_round_to_round():
    nexts = {"a": "b", "b": "a^2 - x * b", "c": "3 * c - a"}
    body = [Formula("next", name, expression) for name, expression in nexts.items()]
    statements = [Repeat(30, {"a": "x", "b": "-x", "c": "1"}, body), Formula("output", "r", "c")]
    for modulus in ["2^127 - 1", "2^130 - 5", "2^256 - 2^224 + 2^192 + 2^96 - 1"]:
        p = evaluate(modulus, {})
        file = File(modulus, {"x": 4 * p}, statements)
        for word, piece in [(32, 13), (64, 26), (64, 32), (64, None)]:
            routine = checked_routine(file, word, piece)
            for x in [0, p - 1, 4 * p]:
                compare(routine, file, {"x": x})


def test_random_files_with_divisions():
    for at in range(200):
        compare_random_file(with_repeats=at % 2 == 1, with_divisions=True)


def test_a_listed_squaring_finds_the_known_mersenne_primes():
    exponents = [n for n in range(3, 130) if is_mersenne_prime(n, 32, 14)]
    assert exponents == [3, 5, 7, 13, 17, 19, 31, 61, 89, 107, 127], exponents


def main():
    for name, test in list(globals().items()):
        if not name.startswith("test_"):
            continue
        try:
            test()
        except Exception:
            print(f"{name} failed. The last run was: {latest_run}", file=sys.stderr)
            raise


if __name__ == "__main__":
    main()
