"""Decides whether some code may change an attribute or an item, under whatever name it reaches that."""
from .handovers import handovers_in
from .places import Place, coincide, encloses, spellings, steps_match
from .tracers import PlainTracer, WideTracer
from .writes import as_method_call, sums_in, writes_in


class Changes:
    """What a function's nodes change. It doesn't matter in what order they run, or whether they do.

    A write counts if either tracer finds that it's to a sensor's holder. But a write that's only a guess, such as
    a `+=` or one under the other spelling, would raise too many false alarms on the wide tracer's word alone.
    """

    def __init__(self, nodes):
        nodes = [*nodes, *filter(None, map(as_method_call, nodes))]
        handovers = list(handovers_in(nodes))
        self.wide, self.plain = WideTracer(handovers), PlainTracer(handovers)
        self.writes = writes_in(nodes, self.wide)

        # `w += more` extends a deque, but `total += more` changes nothing that went into `total`.
        self.writes_and_sums = self.writes + sums_in(nodes)

    def may_replace(self, path):
        """Whether a write may replace an attribute or an item on the way to a sensor."""
        return self.widely_replaces(path) or self.plainly_replaces(Place(path.variable), path.steps)

    def widely_replaces(self, path):
        return any(
            self.wide.may_be(write.owner, holder) and not self.is_excused(write, holder, step)
            for write, holder, step in writes_along(path, self.writes)
        )

    def is_excused(self, write, holder, step):
        """Whether a write is an `append` or has the other spelling, and is plainly to another object than `holder`.

        Without this, a helper's `self.counts[kind] += 1` would change `self.p`, and its `self.log.append(kind)`
        would change `self.window[0]`.
        """
        if write.step.kind == step.kind:
            return False

        # An assignment to a table's column changes each of its rows.
        return self.plain.is_apart(write.owner, holder, meet=encloses if write.is_assignment else coincide)

    def plainly_replaces(self, start, steps):
        """Whether a write to the very object at `start`, or to one along the steps from it, replaces the next."""
        return any(
            len(holder.steps) >= len(start.steps) and self.plain.is_same(write.owner, holder)
            for write, holder, _ in writes_along(start.then(*steps), self.writes_and_sums)
        )


def writes_along(path, writes):
    """Yields each write that matches a step of a path, with the place that the step is from, and the step."""
    for spelling in spellings(path):
        for at, step in enumerate(spelling.steps):
            holder = Place(spelling.variable, spelling.steps[:at])
            yield from ((write, holder, step) for write in writes if steps_match(write.step, step))
