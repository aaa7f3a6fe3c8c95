"""Says what the operands of a function's comparisons stand for."""
import ast
from typing import NamedTuple


class Uninterpretable(Exception):
    """Its message is the reason that the user sees."""


class Sensor(NamedTuple):
    position: int


def path_of(node):
    """Returns the steps of a name such as `flow`, `well.flow` or `row["flow"]`, or else None."""
    match node:
        case ast.Name(id=name):
            return (name,)
        case ast.Attribute(value=owner, attr=name) if path := path_of(owner):
            return (*path, ("attribute", name))
        case ast.Subscript(value=owner, slice=ast.Constant(value=key)) if path := path_of(owner):
            return (*path, ("item", key))
    return None


class Scope:
    def __init__(self, sensor_paths):
        self.sensors = {path: Sensor(position) for position, path in enumerate(sensor_paths)}

    def operand(self, node):
        """Returns a Sensor or a number."""
        path = path_of(node)
        if path in self.sensors:
            return self.sensors[path]
        match node:
            case ast.Constant(value=int() | float() as number):
                return number
            case ast.UnaryOp(op=ast.USub(), operand=ast.Constant(value=int() | float() as number)):
                return -number
        raise Uninterpretable(f"{ast.unparse(node)} is neither a sensor with a range nor a constant")
