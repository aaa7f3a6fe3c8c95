"""Two ways to tell whether an expression is another name for an object. They err in opposite directions.

Neither knows in what order the handovers run, or whether they do.
"""
from functools import cache

from .handovers import places_in
from .places import Place, Result, coincide, encloses, overlap, place_of, spellings

UNTRACED = None  # Among a PlainTracer's sources and origins, this stands for any that it can't follow.


class WideTracer:
    """Errs toward yes. It follows every handover, and takes a name for anything in what went into its value.

    So it finds an object through `w = pick(wells)`. But after `w = copy(well)`, it takes `w` and `w.log` for `well`.
    """

    def __init__(self, handovers):
        self.sources = {}  # By variable, and then by target.
        for target, sources, _ in handovers:
            self.sources.setdefault(target.variable, {}).setdefault(target, set()).update(sources)

    def may_be(self, node, holder):
        """Whether an expression may give the same object as the place `holder`."""
        holder_origins = self.origins(self.sources_of(holder, encloses))

        # Where the holder came from is left out here, or `well.last` and `well` would have it in common.
        places = spellings(place) if (place := place_of(node)) else []
        sources = [source for place in places for source in self.sources_of(place, encloses, holder)]
        origins = self.origins(sources if places else places_in(node), holder)

        return (
            any(coincide(place, holder) for place in places)
            or any(encloses(spelling, holder) for origin in origins for spelling in spellings(origin))
            or any(encloses(origin, place) for origin in holder_origins for place in places)
            or any(overlap(a, b) for a in origins for b in holder_origins)
        )

    def origins(self, places, skipped=None):
        """Returns these places, and all the others that something in them may have come from."""
        found, pending = set(), list(places)
        while pending:
            if (place := pending.pop()) not in found:
                found.add(place)
                pending += self.sources_of(place, overlap, skipped)

        # Two calls of `Well()` give different objects, so a result counts only for what's put in it.
        return {place for place in found if not isinstance(place.variable, Result)}

    def sources_of(self, place, applies, skipped=None):
        for target, sources in self.sources.get(place.variable, {}).items():
            if applies(target, place) and not (skipped and encloses(target, skipped)):
                yield from sources


class PlainTracer:
    """Errs toward no. It follows only the handovers of an object itself, as in `w = well` or `for w in wells`.

    It keeps every step, so after `w = well` it tells `w.log` from `well`. But after `w = pick(wells)`, it says neither
    that `w` is one of the wells nor that it's apart from them.
    """

    def __init__(self, handovers):
        self.sources = {}  # By variable, and then by target.
        for target, _, source in handovers:
            self.add(target, source or UNTRACED)
        for target, source in list(self.stored_under_other_names()):
            self.add(target, source)
        self.origins = cache(self.origins)  # The sources are final only now.

    def add(self, target, source):
        self.sources.setdefault(target.variable, {}).setdefault(target, []).append(source)

    def stored_under_other_names(self):
        """Yields more targets and sources. After `r = rig` and `r.it = well`, the place `rig.it` has `well` too."""
        for variable, by_target in self.sources.items():
            if inside := [target for target in by_target if target.steps]:
                _, *others = self.origins(Place(variable))
                for other in filter(None, others):
                    for target in inside:
                        yield from ((other.then(*target.steps), source) for source in by_target[target] if source)

    def is_same(self, node, holder):
        """Whether an expression is just another name for the place `holder`, in some run."""
        ours, theirs = self.origins(place_of(node)), self.origins(holder)
        return any(coincide(a, b) for a in ours - {UNTRACED} for b in theirs - {UNTRACED})

    def is_apart(self, node, holder, meet):
        """Whether an expression and a place can both be traced in full, and none of their origins `meet`."""
        ours, theirs = self.origins(place_of(node)), self.origins(holder)
        return UNTRACED not in ours | theirs and not any(meet(a, b) for a in ours for b in theirs)

    def origins(self, place):
        """Returns a place, and then each one that its object came from, always in the same order."""
        found, followed, pending = {}, {}, [place or UNTRACED]
        while pending:
            place = pending.pop()
            if place and place not in found:
                pending += spellings(place)
                for target, sources in self.sources.get(place.variable, {}).items():
                    if encloses(target, place):
                        rest = place.steps[len(target.steps) :]
                        goes_round = followed.setdefault(target, rest) != rest  # as after `w = w.next`
                        pending += (source.then(*rest) if source and not goes_round else UNTRACED for source in sources)
            found[place] = True
        return found.keys()
