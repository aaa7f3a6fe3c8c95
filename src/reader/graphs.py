"""The ways through a function, which become a Flow."""
from stet import Flow, Move, Point, Step

from .syntax import start_of
from .variables import junctions_of


class Graph:
    """A node is a number. It's made after the nodes that it leads to, unless it starts a loop."""

    def __init__(self):
        self.steps = []  # For each node, the moves that leave it, each with the node that it leads to.
        self.nowhere, self.answer, self.end = self.node(), self.node(), self.node()
        self.drops = {}  # The node where each `return` drops readings.

    def node(self, *steps):
        self.steps.append(list(steps))
        return len(self.steps) - 1

    def fork(self, *targets):
        """Returns a node from which any reading may go to any of the targets."""
        targets = list(dict.fromkeys(target for target in targets if target != self.nowhere)) or [self.nowhere]
        return targets[0] if len(targets) == 1 else self.node(*((Move.always, target) for target in targets))

    def branch(self, condition, yes, no):
        return yes if yes == no else self.node((Move.holds(condition), yes), (Move.does_not_hold(condition), no))

    def link(self, node, target):
        self.steps[node].append((Move.always, target))

    def drop_at(self, statement):
        if statement not in self.drops:
            self.drops[statement] = self.node()
        return self.drops[statement]

    def ending_points(self):
        """Maps the nodes where a run can end to their points, in the order that a report lists them."""
        drops = {self.drops[statement]: Point.drop(statement.lineno) for statement in sorted(self.drops, key=start_of)}
        return drops | {self.end: Point.drop(None), self.answer: Point.answer}

    def flow_from(self, start):
        endings = self.ending_points()
        junctions = junctions_of(self.steps, start, endings)
        leads_to = pass_throughs(junctions)
        kept = [junction for junction in reversed(junctions) if junction not in leads_to and junction[0] not in endings]
        position = {junction: at + 1 for at, junction in enumerate([*kept, *((node, None) for node in endings)])}

        def point(steps):
            return Point.junction([Step(move, position[leads_to.get(target, target)]) for move, target in steps])

        ways = [[(Move.always, (start, None))], *(junctions[junction] for junction in kept)]
        return Flow([*map(point, ways), *endings.values()])


def pass_throughs(junctions):
    """Maps each junction that sends every reading the same way to where that leads, so it cuts no region in vain."""
    leads_to, passed = {}, set()
    for junction, steps in junctions.items():
        targets = {leads_to.get(target, target) for _, target in steps}

        # Only a fork, or a branch that still has both of its ways, has more than one step.
        if len(targets) == 1 and targets <= passed and (len(steps) > 1 or steps[0][0] is Move.always):
            leads_to[junction] = targets.pop()
        passed.add(junction)
    return leads_to
