"""Finds the chains in a function."""
import ast
from collections import deque

from stet import Branch, Chain

from .comparisons import ALWAYS, NEVER, all_of, any_of, condition_of, opposite, unknown
from .leftovers import is_guard
from .syntax import DEFINITIONS, children_in_scope, source_of, start_of

WAYS_OUT = (ast.Return, ast.Raise, ast.Break, ast.Continue)


def inner_blocks(statement):
    """Returns the blocks of a loop, a `with` or a `try`."""
    if isinstance(statement, DEFINITIONS):
        return []
    handlers = [handler.body for handler in getattr(statement, "handlers", [])]
    body, orelse, finalbody = (getattr(statement, field, []) for field in ("body", "orelse", "finalbody"))
    return [body, *handlers, orelse, finalbody]


def choices_in(statement):
    """Returns a statement's outermost conditional expressions, apart from those in its blocks and lambdas' bodies."""
    found, pending = [], children_in_scope(statement)
    while pending:
        node = pending.pop()
        if isinstance(node, ast.IfExp):
            found.append(node)
        elif not isinstance(node, ast.stmt):
            pending += children_in_scope(node)
    return sorted(found, key=start_of)


def is_way_out(statement, scope):
    return isinstance(statement, WAYS_OUT) or scope.is_exit(statement)


def always_leaves(body, scope):
    match body[-1]:
        case ast.If() as statement:
            links = list(if_links(statement))
            bodies = [*(link.body for link in links), links[-1].orelse]
            return all(inner and always_leaves(inner, scope) for inner in bodies)
    return is_way_out(body[-1], scope)


def if_links(statement):
    """Yields an `if` and each of its `elif`s."""
    yield statement
    while len(statement.orelse) == 1 and isinstance(statement.orelse[0], ast.If):
        statement = statement.orelse[0]
        yield statement


def returns_value(statement):
    match statement:
        case ast.Return(value=None | ast.Constant(value=None)):
            return False
    return isinstance(statement, ast.Return)


def default_branch(line, source):
    return Branch(line, source, ALWAYS, is_default=True)


def case_arms(statement):
    for case in statement.cases:
        condition = unknown(case.pattern, "it's a case of a match statement")
        yield Branch(case.pattern.lineno, f"case {source_of(case.pattern)}", condition), case.body


class ChainFinder:
    """Each `visit` method takes the conditions that hold on the way in, as `path`.

    It returns a condition under which the code is sure to leave its block, as by a `return`. That may
    miss some ways out, so a chain may be checked on readings that never get to it, but never on too few.
    """

    def __init__(self, scope, source_lines, leftovers):
        self.scope = scope
        self.source_lines = source_lines
        self.leftovers = leftovers  # None, unless the function is followed.
        self.chains = []

    def chains_in(self, definition, path=()):
        self.visit_block(definition.body, path)
        return self.chains

    def visit_block(self, statements, path):
        exits = []
        pending = deque(statements)
        while pending:
            leaves = self.visit_next(pending, [*path, *map(opposite, exits)])
            if leaves != NEVER:
                exits.append(leaves)
        return ALWAYS if ALWAYS in exits else any_of(exits)

    def visit_next(self, pending, path):
        """Takes the next statement from `pending`, with any others that continue its chain."""
        statement = pending.popleft()
        match statement:
            case ast.If():
                statements = [statement, *self.continuations(statement, pending)]
                return self.visit_chain(statements, self.if_arms(statements), path)
            case ast.Match():
                return self.visit_chain([statement], case_arms(statement), path)
        for choice in choices_in(statement):
            self.visit_chain([choice], self.expression_arms(choice), path)
        for block in inner_blocks(statement):
            self.visit_block(block, path)
        if isinstance(statement, ast.ClassDef):
            finder = ChainFinder(self.scope.in_class(statement), self.source_lines, self.leftovers)
            self.chains += finder.chains_in(statement, path)
        return ALWAYS if is_way_out(statement, self.scope) else NEVER

    def visit_chain(self, nodes, arms, path):
        arms, branches = list(arms), []
        passes_on = bool(self.leftovers) and self.leftovers.are_passed_on(nodes, [body for _, body in arms], self.scope)
        self.chains.append(Chain(nodes[0].lineno, all_of(path), branches, passes_on))
        failed, exits = [], []
        staying = []  # The failed conditions whose branches may not leave.
        for branch, body in arms:
            branches.append(branch._replace(is_guard=True) if self.leftovers and is_guard(body, self.scope) else branch)
            leaves = self.visit_block(body, [*path, *failed, branch.condition])
            if leaves != NEVER:
                exits.append(all_of([*staying, branch.condition, leaves]))
            failed.append(opposite(branch.condition))
            if leaves != ALWAYS:
                staying.append(failed[-1])
        return ALWAYS if branches[-1].is_default and not staying else any_of(exits)

    def continuations(self, statement, pending):
        """Takes the statements that continue an `if`'s chain from `pending`, and yields them.

        While every branch leaves, an `if` that comes next acts as an `elif`, and the return of a value
        as an `else`.
        """
        while isinstance(statement, ast.If) and pending:
            links = list(if_links(statement))
            if links[-1].orelse or not all(always_leaves(link.body, self.scope) for link in links):
                return
            if not (isinstance(pending[0], ast.If) or returns_value(pending[0])):
                return
            statement = pending.popleft()
            yield statement

    def if_arms(self, statements):
        """Yields each branch with its body."""
        for statement in statements:
            if isinstance(statement, ast.Return):
                yield default_branch(statement.lineno, source_of(statement)), [statement]
            else:
                links = list(if_links(statement))
                yield from ((self.branch(link.test), link.body) for link in links)
                if body := links[-1].orelse:
                    yield default_branch(self.else_line(links[-1]), "else"), body

    def expression_arms(self, choice):
        """Yields the branches of `a if x else b if y else c`."""
        while isinstance(choice, ast.IfExp):
            yield self.branch(choice.test), [ast.Expr(choice.body)]
            choice = choice.orelse
        yield default_branch(choice.lineno, "else"), [ast.Expr(choice)]

    def branch(self, test):
        return Branch(test.lineno, source_of(test), condition_of(test, self.scope))

    def else_line(self, statement):
        """The syntax tree doesn't say where an `else` is, so this looks between the two bodies."""
        first, last = statement.body[-1].end_lineno + 1, statement.orelse[0].lineno
        for line in range(first, last):
            if self.source_lines[line - 1].lstrip().startswith("else"):
                return line
        return last
