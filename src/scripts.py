"""The Python side of scripts.stet."""
import ast
import warnings
from importlib.util import decode_source

from reader.branches import ChainFinder
from reader.constants import constants_of
from reader.helpers import Helpers
from reader.names import Scope, path_of
from stet import Function, Problem

# What the parser raises. It reports input that's nested too deeply as a lack of memory.
PARSE_ERRORS = (SyntaxError, ValueError, RecursionError, MemoryError)

# The parser warns of things such as odd escapes in strings, which aren't this command's business.
warnings.simplefilter("ignore")


def read(source, functions, sensors):
    paths = sensor_paths(sensors)
    module = parse(source)
    lines = lines_of(source)
    defined = list(definitions(module))
    constants = constants_of(module)
    spare_tree = parse(source)  # Helpers changes the tree, so it gets one of its own.
    helpers = Helpers(spare_tree, definitions(spare_tree))
    found = []
    for wanted in dict.fromkeys(functions):
        nodes = [node for name, node in defined if name == wanted]
        if not nodes:
            raise Problem.no_such_function(wanted)
        visible = constants.in_class() if "." in wanted else constants
        for node in nodes:
            try:
                finder = ChainFinder(Scope(node, paths, visible, helpers), lines)
                found.append(Function(wanted, node.lineno, finder.chains_in(node)))
            except RecursionError:
                raise Problem.not_python(f"line {node.lineno}: {wanted} is nested too deeply")
    return found


def parse(source):
    try:
        return ast.parse(source)
    except PARSE_ERRORS as error:
        if not isinstance(error, SyntaxError):
            raise Problem.not_python(str(error) or "it's nested too deeply")
        raise Problem.not_python(f"line {error.lineno}: {error.msg}" if error.lineno else error.msg)


def lines_of(source):
    try:
        return decode_source(source).split("\n")
    except (SyntaxError, UnicodeDecodeError):  # The parser lets a comment have bytes that aren't UTF-8.
        return [line.decode(errors="replace") for line in source.splitlines()]


def sensor_paths(sensors):
    paths = []
    for name in sensors:
        try:
            path = path_of(ast.parse(name, mode="eval").body)
        except PARSE_ERRORS:
            path = None
        if path is None:
            raise Problem.not_a_sensor(name)
        if path in paths:
            raise Problem.repeated_sensor(name)
        paths.append(path)
    return paths


def definitions(module):
    """Yields the functions and methods with their dotted names, in the order that they're written."""
    pending = [("", module)]
    while pending:
        prefix, node = pending.pop()
        if isinstance(node, (ast.FunctionDef, ast.AsyncFunctionDef)):
            yield prefix + node.name, node
            continue
        if isinstance(node, ast.ClassDef):
            prefix += node.name + "."
        pending.extend((prefix, child) for child in reversed(list(ast.iter_child_nodes(node))))
