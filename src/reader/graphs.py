"""The ways through a function, which become a Flow."""
from stet import Flow, Move, Point, Step

from .bindings import start_of


class Graph:
    """A node is a number. It's made after the nodes that it leads to, unless it starts a loop."""

    def __init__(self):
        self.steps = []  # For each node, the moves that leave it, each with the node that it leads to.
        self.nowhere, self.answer, self.end = self.node(), self.node(), self.node()
        self.drops = {}  # The node where each `return` drops readings.

    def node(self, *steps):
        self.steps.append(list(steps))
        return len(self.steps) - 1

    def fork(self, *targets):
        """Returns a node from which any reading may go to any of the targets."""
        targets = list(dict.fromkeys(target for target in targets if target != self.nowhere)) or [self.nowhere]
        return targets[0] if len(targets) == 1 else self.node(*((Move.always, target) for target in targets))

    def branch(self, condition, yes, no):
        return yes if yes == no else self.node((Move.holds(condition), yes), (Move.does_not_hold(condition), no))

    def link(self, node, target):
        self.steps[node].append((Move.always, target))

    def drop_at(self, statement):
        if statement not in self.drops:
            self.drops[statement] = self.node()
        return self.drops[statement]

    def endings(self):
        """Maps the nodes where a run can end to their points, in the order that a report lists them."""
        drops = {self.drops[statement]: Point.drop(statement.lineno) for statement in sorted(self.drops, key=start_of)}
        return drops | {self.end: Point.drop(None), self.answer: Point.answer}

    def flow_from(self, start):
        self.node((Move.always, start))
        endings = self.endings()
        junctions = [node for node in reversed(range(len(self.steps))) if node not in endings]
        position = {node: at for at, node in enumerate([*junctions, *endings])}
        steps = ([Step(move, position[target]) for move, target in self.steps[node]] for node in junctions)
        return Flow([*map(Point.junction, steps), *endings.values()])
