"""Finds the chains in a function."""
import ast

from stet import Branch, Chain

from .comparisons import ALWAYS, condition_of


class ChainFinder:
    def __init__(self, scope, source_lines):
        self.scope = scope
        self.source_lines = source_lines

    def chains_in(self, function):
        return [
            Chain(statement.lineno, ALWAYS, [branch for branch, _ in self.arms(statement)])
            for statement in function.body
            if isinstance(statement, ast.If)
        ]

    def arms(self, statement):
        """Yields each branch of an `if` statement, with its body."""
        while True:
            yield self.branch(statement.test), statement.body
            match statement.orelse:
                case [ast.If() as following]:
                    statement = following
                case []:
                    return
                case body:
                    yield Branch(self.else_line(statement), "else", ALWAYS, is_default=True), body
                    return

    def branch(self, test):
        return Branch(test.lineno, ast.unparse(test), condition_of(test, self.scope))

    def else_line(self, statement):
        """The syntax tree doesn't say where an `else` is, so this looks between the two bodies."""
        first, last = statement.body[-1].end_lineno + 1, statement.orelse[0].lineno
        for line in range(first, last):
            if self.source_lines[line - 1].lstrip().startswith(b"else"):
                return line
        return last
