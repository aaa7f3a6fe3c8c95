"""Converts a Python condition to a Condition. Whatever isn't understood becomes an unknown part."""
import ast
import operator

from stet import Condition, Unknown

from .names import Sensor, Uninterpretable
from .syntax import source_of

ALWAYS = Condition.constant(True)
NEVER = Condition.constant(False)

OPERATORS = {
    ast.Lt: operator.lt,
    ast.LtE: operator.le,
    ast.Gt: operator.gt,
    ast.GtE: operator.ge,
    ast.Eq: operator.eq,
    ast.NotEq: operator.ne,
}

# What each operator becomes when its operands change sides.
MIRRORED = {ast.Lt: ast.Gt, ast.LtE: ast.GtE, ast.Gt: ast.Lt, ast.GtE: ast.LtE}


def opposite(condition):
    match condition:
        case Condition.opposite(inner):
            return inner
        case Condition.constant(holds):
            return Condition.constant(not holds)
    return Condition.opposite(condition)


def all_of(parts):
    return balanced(Condition.both, parts) if parts else ALWAYS


def any_of(parts):
    return balanced(Condition.either, parts) if parts else NEVER


def balanced(join, parts):
    """Joins the parts by halves, so that a long list makes a shallow tree."""
    half = len(parts) // 2
    return join(balanced(join, parts[:half]), balanced(join, parts[half:])) if half else parts[0]


def unknown(node, reason):
    return Condition.unknown(Unknown(node.lineno, source_of(node), reason))


def condition_of(node, scope):
    # Nothing is simplified away here: even `True or f()` has to keep its unknown part.
    match node:
        case ast.BoolOp(op=op, values=values):
            join = all_of if isinstance(op, ast.And) else any_of
            return join([condition_of(value, scope) for value in values])
        case ast.UnaryOp(op=ast.Not(), operand=operand):
            return opposite(condition_of(operand, scope))
        case ast.Compare(left=left, ops=ops, comparators=rights):
            links = zip([left, *rights], ops, rights)
            return all_of([link_of(*link, scope) for link in links])
    try:
        return compared(scope.operand(node), ast.NotEq, 0)
    except Uninterpretable as reason:
        return unknown(node, str(reason))


def link_of(left, op, right, scope):
    """Converts one comparison out of a run such as `0 <= flow < 9`."""
    try:
        match op, right:
            case ast.In() | ast.NotIn(), ast.Tuple() | ast.List() | ast.Set():
                subject = scope.operand(left)
                found = any_of([compared(subject, ast.Eq, scope.operand(item)) for item in right.elts])
                return found if isinstance(op, ast.In) else opposite(found)
        if type(op) not in OPERATORS:
            raise Uninterpretable("it isn't a comparison of numbers")
        return compared(scope.operand(left), type(op), scope.operand(right))
    except Uninterpretable as reason:
        return unknown(ast.copy_location(ast.Compare(left, [op], [right]), left), str(reason))


def compared(left, op, right):
    match left, right:
        case Sensor(), Sensor():
            raise Uninterpretable("it compares two sensors")
        case Sensor(position), number:
            return against_limit(position, op, exact_float(number))
        case _, Sensor():
            return compared(right, MIRRORED.get(op, op), left)
    return Condition.constant(OPERATORS[op](left, right))


def against_limit(sensor, op, limit):
    under, at_most = Condition.under(sensor, limit), Condition.at_most(sensor, limit)
    equal = Condition.both(opposite(under), at_most)
    return {
        ast.Lt: under,
        ast.LtE: at_most,
        ast.Gt: opposite(at_most),
        ast.GtE: opposite(under),
        ast.Eq: equal,
        ast.NotEq: opposite(equal),
    }[op]


def exact_float(number):
    """Python compares a float with an int exactly, so rounding the int would move the limit."""
    try:
        if float(number) == number:
            return float(number)
    except OverflowError:
        pass
    raise Uninterpretable("no float equals its limit")
