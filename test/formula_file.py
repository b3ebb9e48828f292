"""A file of formulas: its text, and its outputs by Python's own arithmetic. For listing.py."""
import ast
import functools
from dataclasses import dataclass


@dataclass
class Formula:
    keyword: str  # let, output or next
    name: str
    expression: str

    def __str__(self):
        return f"{self.keyword} {self.name} = {self.expression}"


@dataclass
class Repeat:
    count: int
    starts: dict  # Each `with` name's starting expression
    body: list  # Formulas

    def __str__(self):
        names = ", ".join(f"{name} = {start}" for name, start in self.starts.items())
        return f"repeat {self.count} with {names} {{ {' '.join(map(str, self.body))} }}"


class File:
    """`limits` has each input's largest value, and `statements` has Formulas and Repeats."""

    def __init__(self, modulus_expression, limits, statements):
        self.modulus_expression, self.limits = modulus_expression, limits
        self.statements = statements
        self.modulus = evaluate(modulus_expression, {})
        self.outputs = [
            statement.name
            for statement in statements
            if isinstance(statement, Formula) and statement.keyword == "output"
        ]

    def __str__(self):
        lines = [f"modulus {self.modulus_expression}"]
        for name, most in self.limits.items():
            lines.append(f"input {name}" + f" <= {most}" * (most != self.modulus - 1))
        return "\n".join(lines + [str(statement) for statement in self.statements])

    def expected(self, inputs):
        """Returns each output, by its name."""
        values = dict(inputs, modulus=self.modulus)
        work_out(self.statements, values)
        return {name: values[name] for name in self.outputs}


def work_out(statements, values):
    """Adds the names that the statements define to `values`, and returns each `next`."""

    def remainder(expression):
        return evaluate(expression, values) % values["modulus"]

    nexts = {}
    for statement in statements:
        if isinstance(statement, Repeat):
            values |= {name: remainder(start) for name, start in statement.starts.items()}
            for _ in range(statement.count):
                values |= work_out(statement.body, dict(values))
        elif statement.keyword == "next":
            nexts[statement.name] = remainder(statement.expression)
        else:
            values[statement.name] = remainder(statement.expression)
    return nexts


def evaluate(expression, values):
    def divide(a, b):
        return a // b if a % b == 0 else a * pow(b, -1, values["modulus"])

    return eval(compiled(expression), {"divide": divide}, values)


@functools.cache
def compiled(expression):
    tree = CallDivide().visit(ast.parse(expression.replace("^", "**"), mode="eval"))
    return compile(ast.fix_missing_locations(tree), "formula", "eval")


class CallDivide(ast.NodeTransformer):
    """Turns `a / b` into `divide(a, b)`, after Python has bound the operators."""

    def visit_BinOp(self, node):
        self.generic_visit(node)
        if not isinstance(node.op, ast.Div):
            return node
        return ast.Call(ast.Name("divide", ast.Load()), [node.left, node.right], [])
