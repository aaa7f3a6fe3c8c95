"""Works out limits such as `HIGH - 0.5`, without running the script."""
import ast
import math
import operator
import sys

from .bindings import bindings_in

ARITHMETIC = {
    ast.Add: operator.add,
    ast.Sub: operator.sub,
    ast.Mult: operator.mul,
    ast.Div: operator.truediv,
    ast.FloorDiv: operator.floordiv,
    ast.Mod: operator.mod,
    ast.Pow: operator.pow,
}

# These stand in a table of constants for the built-in `float` and the module `math`.
FLOAT, MATH = object(), object()


class Constants:
    """The names that have one known value wherever they're used."""

    def __init__(self, values):
        self.values = values

    def without(self, names):
        return Constants({name: value for name, value in self.values.items() if name not in names})

    def with_some_of(self, other, names):
        return Constants(self.values | {name: other.values[name] for name in names})

    def without_numbers(self):
        return Constants({name: value for name, value in self.values.items() if value in (FLOAT, MATH)})

    def in_class(self):
        """In the class Well, Python reads `__HIGH` as `_Well__HIGH`."""
        return self.without({name for name in self.values if name.startswith("__") and not name.endswith("__")})

    def inside(self, body, namesakes):
        """Returns the constants of an inner scope, whose names hide those of this one.

        A name counts if its only namesake is directly in `body`, and so not in a branch or a loop.
        """
        inner = self.without(namesakes)
        for statement in body:
            for name, value in inner.assigned_by(statement):
                if len(namesakes[name]) == 1:
                    inner.values[name] = value
            if "*" in namesakes and "*" in bindings_in(ast.walk(statement)):
                # `import *` may replace any number that has been set so far.
                inner = inner.without_numbers()
        return inner

    def assigned_by(self, statement):
        match statement:
            case ast.Assign(targets=targets, value=value):
                return [pair for target in targets for pair in self.paired(target, value)]
            case ast.AnnAssign(target=target, value=value):
                return self.paired(target, value)
            case ast.Import(names=names):
                return [(alias.asname or "math", MATH) for alias in names if alias.name == "math"]
            case ast.ImportFrom(module="math", names=names, level=0):
                return [(alias.asname or "inf", math.inf) for alias in names if alias.name == "inf"]
        return []

    def paired(self, target, value):
        match target, value:
            case ast.Name(id=name), _:
                return [(name, self.value_of(value))]
            case ast.Tuple(elts=targets), ast.Tuple(elts=values):
                if not any(isinstance(part, ast.Starred) for part in targets + values):
                    return [pair for each in zip(targets, values) for pair in self.paired(*each)]
        return []

    def value_of(self, node):
        """Returns the number that Python would compute, or None if that isn't known."""
        try:
            value = self.evaluate(node)
        except (ArithmeticError, ValueError, RecursionError):
            return None
        # NaN fails this test, and so does an int that's beyond every float.
        if isinstance(value, (int, float)) and (abs(value) <= sys.float_info.max or abs(value) == math.inf):
            return value
        return None

    def evaluate(self, node):
        match node:
            case ast.Constant(value=value):
                return value
            case ast.Name(id=name):
                return self.values.get(name)
            case ast.Attribute(value=ast.Name(id=name), attr="inf") if self.values.get(name) is MATH:
                return math.inf
            case ast.Call(func=ast.Name(id=name), args=[ast.Constant(value=str(text))], keywords=[]):
                return float(text) if self.values.get(name) is FLOAT else None
            case ast.UnaryOp(op=ast.USub() | ast.UAdd() as op, operand=operand):
                if (number := self.value_of(operand)) is not None:
                    return -number if isinstance(op, ast.USub) else number
            case ast.BinOp(left=left, op=op, right=right) if type(op) in ARITHMETIC:
                a, b = self.value_of(left), self.value_of(right)
                if a is not None and b is not None:
                    if isinstance(op, ast.Pow):
                        math.pow(a, b)  # This overflows at once where ints would take hours.
                    return ARITHMETIC[type(op)](a, b)
        return None


def constants_of(module, spaces):
    constants = Constants({"float": FLOAT}).inside(module.body, spaces.global_namesakes)
    return constants.without_numbers() if spaces.has_unseen_globals else constants
