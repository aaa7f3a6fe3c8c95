"""Tells the calls that stop the script, such as `sys.exit(1)`, from those that may come back.

What a name may stand for is written as a dotted name, such as `sys` or `builtins.quit`, or as UNKNOWN.
"""
import ast
import builtins
import sys
from functools import cached_property

from .bindings import bindings_in, imports_by, is_declaration
from .syntax import last_name, start_of

EXITS = {"sys.exit", "builtins.exit", "builtins.quit"}
MODULES = {"sys": "sys", "builtins": "builtins", "__builtins__": "builtins"}
UNKNOWN = "?"


class Exits:
    def __init__(self, module, spaces):
        self.spaces = spaces
        self.nodes = list(spaces.at)
        self.imported = dict(pair for node in self.nodes for pair in imports_by(node))
        self.imports_by_name = bindings_in(self.imported)
        self.unconditional = {alias for statement in module.body for alias, _ in imports_by(statement)}
        self.declared = bindings_in(filter(is_declaration, self.nodes))
        self.globals = spaces.global_namesakes  # As with a limit, any of these may give a global its meaning.

    def is_exit(self, space, name, attribute=None):
        """Whether a function's call of `name`, or of `name.attribute`, is sure to stop the script."""
        called = {f"{meaning}.{attribute}" if attribute else meaning for meaning in self.meanings(name, space)}
        return called <= EXITS and not called & self.replaced

    def meanings(self, name, space):
        """Returns all that a name may stand for in a function's namespace."""
        owner = space.owner_of(name)
        bindings = owner.bindings[name] + self.declared.get(name, []) if owner else self.globals.get(name, [])
        found = {self.imported.get(binding, UNKNOWN) for binding in bindings}
        if owner:
            return found

        # An import that's sure to run hides the built-in of that name, and whatever an earlier `*` brought.
        last_import = max((start_of(binding) for binding in bindings if binding in self.unconditional), default=(0, 0))
        if last_import == (0, 0) and (hasattr(builtins, name) or f"builtins.{name}" in EXITS):
            found.add(f"builtins.{name}")
        stars = {self.imported[star] for star in self.globals.get("*", []) if start_of(star) > last_import}
        if stars - {"sys.*"}:
            found.add(UNKNOWN)
        elif stars and hasattr(sys, name):
            found.add(f"sys.{name}")
        return found or {name}

    @cached_property
    def replaced(self):
        """The exits that the script may put something else in place of, as by `sys.exit = print`."""
        if self.spaces.has_unseen_globals or "__main__" in self.imported.values():
            return EXITS
        found, only_read = set(), set()
        for node in self.nodes:
            match node:
                case ast.Attribute(attr="__globals__" | "f_globals") | ast.Name(id="eval"):
                    return EXITS
                case ast.Constant(value=str(text)):  # As in `mock.patch("sys.exit")`.
                    found.add(text)
                case ast.Attribute(value=owner, attr=name, ctx=ctx) if not name.startswith("__"):
                    only_read.add(owner)
                    if not isinstance(ctx, ast.Load):
                        found.update(f"{module}.{name}" for module in self.modules_given_by(owner))
                case ast.Call(func=ast.Name(id="getattr" | "hasattr"), args=[owner, *_]):
                    only_read.add(owner)

        # A module that's handed on, as to `setattr` or to another name, may have anything done to it.
        handed_on = {module for node in self.nodes if node not in only_read for module in self.modules_given_by(node)}
        return {name for name in EXITS if name in found or name.partition(".")[0] in handed_on}

    def modules_given_by(self, node):
        """Returns which of `sys` and `builtins` an expression may be."""
        names = []
        match node:
            case ast.Name(id=name, ctx=ast.Load()):
                names = [name, *(alias.name for alias in self.imports_by_name.get(name, []))]
            case ast.Attribute(value=ast.Name(id=owner), attr=name) if owner in self.imports_by_name:
                names = [name]
            case (
                ast.Subscript(value=source, slice=ast.Constant(value=name))
                | ast.Call(func=source, args=[ast.Constant(value=name), *_])
            ) if last_name(source) in ("modules", "__import__", "import_module"):
                names = [name]
        return {MODULES[name] for name in names if name in MODULES}
