"""Finds the code that a function runs by calling the script's own functions, methods and classes.

A call is taken to run every definition that has its name, whatever class that's in.
"""
import ast

from .definitions import all_definitions_in, definitions_in
from .lambdas import calls_made_by, lambdas_as_helpers, named_lambdas
from .places import Result
from .renaming import Renamed
from .syntax import Local, as_written, is_decorated, last_name, nodes_of, parameters_of

CONSTRUCTORS = ("__new__", "__init__")


def is_local(target):
    return isinstance(target, ast.Name) and isinstance(target.id, Local)


def passed(positional, keywords, function):
    """Yields each parameter with each expression that may go into it."""
    signature, parameters = function.args, parameters_of(function)
    by_position = signature.posonlyargs + signature.args
    by_name = {as_written(parameter.arg): parameter for parameter in signature.args + signature.kwonlyargs}
    yield from zip(reversed(by_position), reversed(signature.defaults))
    yield from (pair for pair in zip(signature.kwonlyargs, signature.kw_defaults) if pair[1])

    # From a `*` on, and in a `**`, there's no telling which parameter gets what.
    star = next((at for at, value in enumerate(positional) if isinstance(value, ast.Starred)), len(positional))
    unplaced = positional[star:] + [keyword.value for keyword in keywords if not keyword.arg]
    yield from ((parameter, ast.Starred(value)) for parameter in parameters for value in unplaced)

    yield from zip(by_position, positional[:star])
    if signature.vararg:
        yield signature.vararg, ast.Tuple(positional[len(by_position) :])
    for keyword in keywords:
        if keyword.arg in by_name:
            yield by_name[keyword.arg], keyword.value
        elif signature.kwarg:
            yield signature.kwarg, ast.Tuple([keyword.value])


def results_of(function):
    """Yields the name of each call that this function gives a value, with that value."""
    for node in nodes_of(function):
        match node:
            case ast.Return(value=ast.expr() as value):
                yield function.name, value
            case ast.Yield(value=ast.expr() as value) | ast.YieldFrom(value=value):
                yield function.name, ast.Tuple([value])
            case ast.Call(func=ast.Name(id="super")):
                yield from (("super", ast.Name(first.arg)) for first in parameters_of(function)[:1])


def by_called_name(definitions):
    """Maps a name to the definitions that have it, and a class's name to its constructors."""
    found = {}
    for definition in definitions:
        name = definition.node.name
        found.setdefault(name, []).append(definition)
        if definition.is_in_class and name in CONSTRUCTORS:
            found.setdefault(definition.class_name, []).append(definition)
    return found


class Helpers:
    def __init__(self, module, spaces, defined):
        # A function is read from one copy of the tree when it's checked, and from another when it's called. Where it's
        # checked, its outermost variables keep their names, which are the sensors' own. So its parameter `well` is
        # taken for a helper's global `well`, which it often is.
        as_checked = Renamed(module, spaces, keeps_outermost=True)
        as_called = Renamed(module, spaces, keeps_outermost=False)
        self.starts = dict(zip(defined, all_definitions_in(as_checked.module)))
        self.bases = {}
        for node in as_called.nodes:
            if isinstance(node, ast.ClassDef):
                bases = [base.value if isinstance(base, ast.Subscript) else base for base in node.bases]
                self.bases.setdefault(node.name, []).extend(map(last_name, bases))

        self.implied = as_checked.implied | as_called.implied
        lambdas = [definition for target, definition in named_lambdas(as_called.nodes) if not is_local(target)]
        self.by_name = by_called_name(definitions_in(as_called.module.body) + lambdas)
        self.inner_by_name = {}  # The same for what's inside each outermost function, once it's needed.

    def nodes_run_by(self, definition):
        """Returns the nodes of a function and of all that it calls, and an assignment for each object handed on."""
        start = self.starts[definition]
        found, seen, pending = [], {start}, [start]
        while pending:
            caller = pending.pop()
            found += nodes_of(caller.node)
            found += (ast.Assign([ast.Name(Result(name))], value) for name, value in results_of(caller.node))
            for call, callee in self.calls_in(caller):
                positional = self.implied_arguments(call, caller.node, callee.node) + call.args
                for parameter, value in passed(positional, call.keywords, callee.node):
                    found.append(ast.Assign([ast.Name(parameter.arg)], value))
                if self.is_on_an_instance(call, caller.node, callee):
                    found.append(ast.Assign([ast.Name(parameters_of(callee.node)[0].arg)], ast.Name(callee.class_name)))
                if callee not in seen:
                    seen.add(callee)
                    pending.append(callee)
        return found + [assignment for node in found for assignment in self.implied.get(node, [])]

    def calls_in(self, definition):
        """Yields each call with each definition that it may run."""
        outermost = [definition, *definition.enclosing()][-1]
        if outermost not in self.inner_by_name:
            self.inner_by_name[outermost] = by_called_name(outermost.family()[1:] + lambdas_as_helpers(outermost))
        inner = self.inner_by_name[outermost]
        for node in nodes_of(definition.node):
            for call in calls_made_by(node) if isinstance(node, ast.Call) else []:
                for name in self.with_ancestors(last_name(call.func)):
                    yield from ((call, callee) for callee in inner.get(name, []) + self.by_name.get(name, []))

    def with_ancestors(self, name):
        """Returns a name and, if it's a class's, those of the classes whose constructors it may inherit."""
        names = [name]
        for heir in names:
            names += [base for base in self.bases.get(heir, []) if base not in names]
        return names

    def implied_arguments(self, call, caller, callee):
        """Returns what Python passes ahead of a call's own arguments, as it does a method's `self`."""
        if last_name(call.func) != callee.name:
            return [call.func if callee.name == "__new__" else ast.Constant(None)]  # None stands for the new object.
        is_class_method = is_decorated(callee, "classmethod")
        if not isinstance(call.func, ast.Attribute) or is_decorated(callee, "staticmethod"):
            return [ast.Constant(None)] if is_class_method else []
        match call.func.value:
            case ast.Call(func=ast.Name(id="super")):
                return [ast.Name(parameter.arg) for parameter in parameters_of(caller)[:1]]
            case owner:
                return [] if last_name(owner) in self.bases and not is_class_method else [owner]

    def is_on_an_instance(self, call, caller, callee):
        """Whether a class method may be called on something that doesn't show which class it gets."""
        if not (callee.class_name and is_decorated(callee.node, "classmethod") and parameters_of(callee.node)):
            return False
        own_class = parameters_of(caller)[:1] if is_decorated(caller, "classmethod") else []
        return any(
            last_name(owner) not in [*self.bases, *(as_written(parameter.arg) for parameter in own_class)]
            for owner in self.implied_arguments(call, caller, callee.node)
            if not isinstance(owner, ast.Constant)
        )
