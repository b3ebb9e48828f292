"""Reads a listing's text, and runs it line by line. For listing.py."""
import re
from dataclasses import dataclass, field

LINE = re.compile(r"(\S+) = (\S+)(?: (\S+) (\S+))? +# <= (\w+) \((\d+) bits?\)")
PIECE = re.compile(r"(\w+)\[(\d+)\]")
REPEAT = re.compile(r"repeat (\d+) \{")


def is_step(word):
    return word.startswith("_")


class Line:
    """`target = a`, or `target = a operator b`, with its bound and that bound's size in bits."""

    def __init__(self, text):
        self.text = text
        self.target, self.a, self.operator, self.b, bound, bits = LINE.fullmatch(text).groups()
        self.bound, self.bits = int(bound, 0), int(bits)
        expression = f"{self.a} {self.operator} {self.b}" if self.operator else self.a
        self.code = compile(expression, "routine", "eval")


@dataclass
class Block:
    """The lines between a repeat's braces, or those up to the next brace."""

    is_round: bool = False
    count: int = 1
    lines: list = field(default_factory=list)


def read_blocks(text):
    """The first and the last block are outside any braces, and so is every second one."""
    blocks = [Block()]
    for line in text.splitlines():
        if count := REPEAT.fullmatch(line):
            assert not blocks[-1].is_round, "a repeat is inside another"
            blocks.append(Block(is_round=True, count=int(count[1])))
        elif line == "}":
            assert blocks[-1].is_round, "a brace closes nothing"
            blocks.append(Block())
        elif line and not line.startswith("#"):
            blocks[-1].lines.append(Line(line))
    assert not blocks[-1].is_round, "a brace isn't closed"
    return blocks


class Routine:
    def __init__(self, text):
        self.text = text
        self.piece = int(re.search(r"# Pieces: (\d+)", text)[1])
        self.blocks = read_blocks(text)
        self.lines = [line for block in self.blocks for line in block.lines]

    def steps_run(self):
        return sum(
            block.count for block in self.blocks for line in block.lines if is_step(line.target)
        )

    def run(self, file, inputs):
        """Returns each output, by its name. Every line has to keep its bound on the way."""
        words = {
            name: [
                (inputs[name] >> at) % 2**self.piece
                for at in range(0, most.bit_length(), self.piece)
            ]
            for name, most in file.limits.items()
        }
        results = dict.fromkeys(file.outputs, 0)
        for block in self.blocks:
            for line in block.lines * block.count:
                words[line.target] = value = eval(line.code, {}, words)
                assert 0 <= value <= line.bound, (line.text, inputs)
                if not (piece := PIECE.fullmatch(line.target)):
                    continue
                assert value < 2**self.piece, (line.text, inputs)
                name, index = piece[1], int(piece[2])
                if name in results:
                    results[name] += value << (self.piece * index)
                else:
                    words.setdefault(name, {})[index] = value
        return results
