"""What can be checked from a listing's text, without running it. For listing.py."""
import collections
import re

from printed_routine import PIECE, is_step

KINDS = {"*": "product", "+": "sum", "-": "difference", ">>": "shift", "&": "mask"}


def check_text(routine, file, word):
    check_header(routine, file, word)
    check_bounds(routine, file, word)
    check_rounds_set_their_names(routine, file)
    check_steps_stay_in_their_rounds(routine)
    check_steps_and_outputs(routine, file)
    check_summary(routine, file, word)


def check_header(routine, file, word):
    header = routine.text.split("\n\n")[0]
    header = re.sub(r"\b0x\w+", lambda number: str(int(number[0], 0)), header)
    bits = file.modulus.bit_length()
    assert header.splitlines() == [
        f"# Modulus: 2^{bits} - {2**bits - file.modulus}",
        f"# Words: {word} bits, unsigned",
        f"# Pieces: {counted(routine.piece, 'bit')}, lowest first",
    ] + [f"# Input {name}: 0 to {most}" for name, most in file.limits.items()], header


def check_bounds(routine, file, word):
    """Works out each bound again, so that it's checked for every input and every round."""
    bounds = {}

    def bound_of(operand):
        if is_step(operand) or is_with_piece(operand, file):
            return bounds[operand]
        if loaded := PIECE.fullmatch(operand):
            shifted = file.limits[loaded[1]] >> int(loaded[2]) * routine.piece
            assert shifted > 0, operand
            return min(shifted, 2**routine.piece - 1)
        assert int(operand, 0) < 2**word, operand
        return int(operand, 0)

    for block in routine.blocks:
        for line in block.lines:
            assert line.bound.bit_length() == line.bits <= word, line.text
            most = largest_result(line, bound_of, word)
            if is_with_piece(line.target, file):
                # A piece has one bound, which each value that it's set to keeps.
                assert most <= line.bound, line.text
                earlier = line.bound if block.is_round else None
                assert bounds.get(line.target) == earlier, line.text
            else:
                assert most == line.bound and line.target not in bounds, line.text
            bounds[line.target] = line.bound


def largest_result(line, bound_of, word):
    most = bound_of(line.a)
    if line.operator == "+":
        return most + bound_of(line.b)
    if line.operator == "*":
        return most * bound_of(line.b)
    if line.operator == "&":
        return min(most, bound_of(line.b))
    if line.operator == "-":
        assert int(line.a, 0) >= bound_of(line.b), line.text
    if line.operator == ">>":
        assert int(line.b) < word, line.text
        return most >> int(line.b)
    return most


def check_rounds_set_their_names(routine, file):
    """A round sets just the pieces that were set above it, and none is set with no round below."""
    set_above = set()
    for block in routine.blocks:
        pieces = {line.target for line in block.lines if PIECE.fullmatch(line.target)}
        if block.is_round:
            assert pieces == set_above, (pieces, set_above)
        else:
            set_above = {piece for piece in pieces if is_with_piece(piece, file)}
    assert not set_above, set_above


def check_steps_stay_in_their_rounds(routine):
    """No step between the braces is read after them."""
    gone = set()
    for block in routine.blocks:
        for line in block.lines:
            assert not {line.a, line.b} & gone, line.text
        if block.is_round:
            gone |= {line.target for line in block.lines if is_step(line.target)}


def check_steps_and_outputs(routine, file):
    """The steps are numbered in order and all read. Then come each output's pieces, in order."""
    targets = [line.target for line in routine.lines if not is_with_piece(line.target, file)]
    steps = [f"_{at}" for at in range(sum(map(is_step, targets)))]
    count = -(-file.modulus.bit_length() // routine.piece)
    assert targets == steps + [f"{name}[{at}]" for name in file.outputs for at in range(count)]
    assert set(steps) <= {operand for line in routine.lines for operand in (line.a, line.b)}
    for name in file.outputs:
        assert f"\n# Output {name}\n{name}[0] = " in routine.text, name


def check_summary(routine, file, word):
    operators = collections.Counter(line.operator for line in routine.lines)
    fullest = max((line.bits for line in routine.lines if is_step(line.target)), default=0)
    is_cut = any(block.count > 20 for block in routine.blocks)
    cut = ", with repeats cut short after 20 rounds" * is_cut
    trials = "200 trials" if file.limits else "1 trial"
    summary = routine.text.splitlines()[-3:]
    assert summary == [
        "# " + ", ".join(counted(operators[sign], kind) for sign, kind in KINDS.items()),
        f"# The fullest word uses {fullest} of its {word} bits.",
        f"# Agreed with slow arithmetic in {trials}{cut}.",
    ], summary


def is_with_piece(word, file):
    """Whether this is a piece of a `with` name."""
    piece = PIECE.fullmatch(word)
    return piece and piece[1] not in file.limits and piece[1] not in file.outputs


def counted(count, noun):
    return f"{count:,} {noun}" + "s" * (count != 1)
