"""Copies a script's tree with a Local in place of each local variable's name.

The code of a function and its helpers can then be searched as one, without taking one's `well` for another's.
"""
import ast

from .bindings import imports_by, names_bound_by
from .lambdas import calls_made_by, namings_in
from .places import Place
from .syntax import FUNCTIONS, Local, last_name, receiver_of

# The field that holds a variable's name, in each kind of node that can hand an object on.
NAME_FIELDS = {
    ast.Name: "id",
    ast.arg: "arg",
    ast.alias: "asname",
    ast.MatchAs: "name",
    ast.MatchStar: "name",
    ast.MatchMapping: "rest",
}


class Renamed:
    """A copy of a script's tree. With `keeps_outermost`, an outermost function's own variables aren't renamed."""

    def __init__(self, module, spaces, keeps_outermost):
        self.keeps_outermost = keeps_outermost
        self.other_imports = other_imports(spaces.at)
        self.handed_on = functions_handed_on(spaces.at)

        # An `import plant` gives the same object as any other `import plant`, so the two keep one name.
        self.kept = {
            (spaces.at[alias], name_of(alias))
            for alias, others in self.other_imports.items()
            if name_of(alias) in others
        }

        copies = copies_of(module)
        self.module, self.nodes = copies[module], [copies[node] for node in spaces.at]
        self.implied = {}  # For the nodes of some variables, assignments that say what else those may hold.
        for node, space in spaces.at.items():
            if type(node) in NAME_FIELDS and (name := name_of(node)):
                renamed = self.name_in(space, name)
                setattr(copies[node], NAME_FIELDS[type(node)], renamed)
                for other in self.others_held_by(node, space, name) - {renamed}:
                    self.implied.setdefault(copies[node], []).append(ast.Assign([ast.Name(renamed)], ast.Name(other)))

    def name_in(self, space, name):
        owner = space.owner_of(name)
        if not owner or owner.depth == 0 or (owner.depth == 1 and self.keeps_outermost) or (owner, name) in self.kept:
            return name

        # An inner class's methods share their `self`, so what one puts in it is there for the others.
        is_in_inner_class = owner.outer.depth and isinstance(owner.outer.node, ast.ClassDef)
        return Local(name, owner.outer if is_in_inner_class and name == receiver_of(owner.node) else owner)

    def others_held_by(self, node, space, name):
        match node, space.node:
            case ast.alias(), _:
                return self.other_imports[node]
            case ast.Name(ctx=ast.Load()), ast.ClassDef() if name in space.bindings:
                return {self.name_in(space.outer, name)}  # It's read from outside, until the class sets it.
            case ast.arg(), function if function in self.handed_on:
                # There's no telling what it's given, so it may be the variable that it hides.
                hidden = self.name_in(space.outer, name)
                return {hidden} if space.outer.owner_of(name) or self.keeps_outermost else set()
        return set()


def copies_of(module):
    """Maps each node to its place in a copy of the tree. A long chain's tree is too deep for `deepcopy`."""
    copies, pending = {}, []

    def copy_of(value):
        if isinstance(value, list):
            return list(map(copy_of, value))
        if not isinstance(value, ast.AST):
            return value
        if value not in copies:
            copies[value] = ast.AST.__new__(type(value))
            pending.append(value)
        return copies[value]

    copy_of(module)
    for node in pending:
        fields = copies[node].__dict__ = vars(node).copy()
        for name in node._fields:
            fields[name] = copy_of(fields[name])
    return copies


def renamings_of(place, space):
    """Returns what a place in a checked function may be in the copy, if it's written in this namespace.

    An inner namespace's variable often holds the one that it hides, so those of all the enclosing ones are included.
    """
    hiding = [Local(place.variable, inner) for inner in space.and_enclosing() if inner.depth > 1]
    return [Place(variable, place.steps) for variable in [place.variable, *hiding]]


def name_of(node):
    return node.id if isinstance(node, ast.Name) else next(iter(names_bound_by(node)), None)


def other_imports(nodes):
    """Maps each name in an import to the names that the script's other imports give the same thing."""
    by_meaning = {}
    for alias, meaning in (pair for node in nodes for pair in imports_by(node)):
        is_package = "." in alias.name and not alias.asname  # `import a.b` gives `a`.
        by_meaning.setdefault(name_of(alias) if is_package else meaning, []).append(alias)
    return {
        alias: {name_of(other) for other in aliases if other is not alias}
        for aliases in by_meaning.values()
        for alias in aliases
    }


def functions_handed_on(spaces):
    """Returns the inner functions and lambdas that may be called under another name."""
    inside = [node for node, space in spaces.items() if space.depth]
    called = {made.func for node in inside if isinstance(node, ast.Call) for made in calls_made_by(node)}

    def key(node, name):
        return next(space for space in spaces[node].and_enclosing() if space.depth == 1), name

    read = [node for node in inside if isinstance(getattr(node, "ctx", None), ast.Load) and node not in called]
    mentioned = {key(node, last_name(node)) for node in read}
    names = {}
    for target, node in namings_in(inside):
        names.setdefault(node, []).append(last_name(target))

    def is_handed_on(node):
        if isinstance(node, ast.Lambda):
            return any(key(node, name) in mentioned for name in names[node]) if node in names else node not in called
        decorators = set(map(last_name, node.decorator_list)) - {"classmethod", "staticmethod"}
        return bool(decorators) or key(node, node.name) in mentioned

    return {node for node in inside if isinstance(node, (*FUNCTIONS, ast.Lambda)) and is_handed_on(node)}
