"""The Python side of scripts.stet."""
import ast
import gc
import warnings
from importlib.util import decode_source

from reader.branches import ChainFinder
from reader.constants import constants_of
from reader.definitions import all_definitions_in
from reader.exits import Exits
from reader.following import Follower, gives_answers
from reader.helpers import Helpers
from reader.leftovers import Leftovers
from reader.names import Scope, Script
from reader.namespaces import Namespaces
from reader.places import path_of
from stet import Function, Problem

# What the parser raises. It reports input that's nested too deeply as a lack of memory.
PARSE_ERRORS = (SyntaxError, ValueError, RecursionError, MemoryError)

# The parser warns of things such as odd escapes in strings, which aren't this command's business.
warnings.simplefilter("ignore")

# A script's trees are kept to the end, so looking through them for garbage only takes time.
gc.set_threshold(1_000_000)


def read(source, functions, sensors, follows):
    paths = sensor_paths(sensors)
    module = parse(source)
    lines = lines_of(source)
    defined = all_definitions_in(module)
    spaces = Namespaces(module)
    helpers = Helpers(module, spaces, defined)
    script = Script(paths, constants_of(module, spaces), spaces, helpers, Exits(module, spaces))
    named = [definition for name in functions for definition in definitions_named(name, defined)]
    chosen = dict.fromkeys(inner for definition in named for inner in definition.family())
    checked = {definition: function_of(definition, script, lines, follows) for definition in chosen}

    # A function that's returned without a chain is reported as having none to check.
    chainless = {definition for definition in named if not any(checked[inner].chains for inner in definition.family())}
    return [function for definition, function in checked.items() if function.chains or definition in chainless]


def definitions_named(name, defined):
    found = [definition for definition in defined if definition.name == name]
    if not found:
        raise Problem.no_such_function(name)
    return found


def function_of(definition, script, lines, follows):
    try:
        scope = Scope(definition, script)
        leftovers = Leftovers(scope) if follows and gives_answers(definition) else None
        chains = ChainFinder(scope, lines, leftovers).chains_in(definition.node)
        flow = Follower(scope).flow() if leftovers and chains else None
        return Function(definition.name, definition.node.lineno, chains, flow)
    except RecursionError:
        raise Problem.not_python(f"line {definition.node.lineno}: {definition.name} is nested too deeply")


def parse(source):
    try:
        return ast.parse(source)
    except PARSE_ERRORS as error:
        if not isinstance(error, SyntaxError):
            raise Problem.not_python(str(error) or "it's nested too deeply")
        raise Problem.not_python(f"line {error.lineno}: {error.msg}" if error.lineno else error.msg)


def lines_of(source):
    try:
        return decode_source(source).split("\n")
    except (SyntaxError, UnicodeDecodeError):  # The parser lets a comment have bytes that aren't UTF-8.
        return [line.decode(errors="replace") for line in source.splitlines()]


def sensor_paths(sensors):
    paths = []
    for name in sensors:
        try:
            path = path_of(ast.parse(name, mode="eval").body)
        except PARSE_ERRORS:
            path = None
        if path is None:
            raise Problem.not_a_sensor(name)
        if path in paths:
            raise Problem.repeated_sensor(name)
        paths.append(path)
    return paths
