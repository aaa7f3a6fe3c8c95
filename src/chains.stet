// Subtracts a chain's conditions from the sensors' ranges, in branch order.
import ./conditions { Condition, Unknown }
import ./dials { Dial }
import ./entries { entered, may_stop_at }
import ./regions { Reading, Region, covers, has_readings, merged, merged_if_grown }
import ./samples { SampledRegion, sample_of }

// An `else` is a default branch, whose condition always holds. A guard is a branch of a followed
// function that ends in a `raise` or an exit.
pub data Branch {
  line: Int,
  source: Text,
  condition: Condition,
  is_default: Bool = false,
  is_guard: Bool = false,
}

// A guard against what shouldn't happen isn't expected to be reached.
spec fn Branch.is_excused(self, ranges: Region) -> Bool {
  @is_guard
    and (@is_default or every reading: Reading {
      if ranges.has(reading) { @condition.at(reading) == :no }
    })
}

fn Branch.is_precaution(self, ranges: Region) -> Bool {
  claim result == @is_excused(ranges)

  @is_guard and (@is_default or not has_readings(@condition.where_possible([ranges])))
}

// `reached_when` holds wherever the code before the chain lets a reading get to it. A chain that
// passes its leftover readings on has no gaps, since they're followed to the function's answer.
pub data Chain {
  line: Int,
  reached_when: Condition,
  branches: List<Branch>,
  passes_on: Bool = false,
}

spec fn Chain.is_interpreted(self) -> Bool {
  every branch in @branches { branch.condition.is_interpreted() }
}

spec fn Chain.may_get(self, ranges: Region, reading: Reading) -> Bool {
  ranges.has(reading) and @reached_when.at(reading) != :no
}

spec fn Chain.handles_all(self, ranges: Region) -> Bool {
  every reading: Reading {
    if @may_get(ranges, reading) {
      any branch in @branches { branch.condition.at(reading) == :yes }
    }
  }
}

spec fn all_fail(branches: [Branch], reading: Reading) -> Bool {
  every branch in branches { branch.condition.at(reading) == :no }
}

spec fn may_pass(branches: [Branch], reading: Reading) -> Bool {
  every branch in branches { branch.condition.at(reading) != :yes }
}

spec fn Chain.may_enter(self, index: Int, ranges: Region, reading: Reading) -> Bool {
  0 <= index < @branches.size
    and @may_get(ranges, reading)
    and may_pass(@branches[..index], reading)
    and @branches[index].condition.at(reading) != :no
}

// Nothing about the chain needs an engineer's attention.
pub spec fn Chain.is_faultless(self, ranges: Region) -> Bool {
  @is_interpreted()
    and (@passes_on or @handles_all(ranges))
    and (any reading: Reading { @may_get(ranges, reading) })
    and every index in 0..@branches.size {
      @branches[index].is_excused(ranges)
        or any reading: Reading { @may_enter(index, ranges, reading) }
    }
}

fn Chain.arrivals(self, ranges: Region) -> List<Region> {
  claim every reading: Reading { covers(result, reading) == @may_get(ranges, reading) }

  @reached_when.where_possible([ranges])
}

// The readings that are left after some branches. The unhandled ones have failed every condition,
// and the undecided ones may have been taken by a condition with an unknown part.
data Remainder { unhandled: List<Region>, undecided: List<Region> = [] }

// Takes a branch's readings away. Returns whether it may have had any.
fn Remainder.subtract(edit self, condition: Condition) -> Bool {
  claim every reading: Reading {
    covers(@unhandled, reading)
      == (covers(old @unhandled, reading) and condition.at(reading) == :no)
  }

  claim every reading: Reading {
    covers(@undecided, reading)
      == ((covers(old @unhandled, reading) and condition.at(reading) == :maybe)
        or (covers(old @undecided, reading) and condition.at(reading) != :yes))
  }

  claim result == any reading: Reading {
    (covers(old @unhandled, reading) or covers(old @undecided, reading))
      and condition.at(reading) != :no
  }

  unhandled = condition.split(@unhandled)
  undecided = condition.split(@undecided)
  is_reachable = has_readings(unhandled.yes)
    or has_readings(unhandled.maybe)
    or has_readings(undecided.yes)
    or has_readings(undecided.maybe)
  @unhandled = merged_if_grown(unhandled.no, @unhandled.size)
  @undecided = merged_if_grown(unhandled.maybe + undecided.maybe + undecided.no, @undecided.size)
  is_reachable
}

// Whether any reading gets to a chain and to each of its branches, and what's left after them all.
data Outcome { is_reached: Bool, is_reachable: List<Bool>, left: Remainder }

spec fn Chain.has_outcome(self, outcome: Outcome, ranges: Region) -> Bool {
  outcome.is_reached == (any reading: Reading { @may_get(ranges, reading) })
    and outcome.is_reachable.size == @branches.size
    and (every index, is_reachable in outcome.is_reachable {
      is_reachable == any reading: Reading { @may_enter(index, ranges, reading) }
    })
    and every reading: Reading {
      covers(outcome.left.unhandled, reading)
          == (@may_get(ranges, reading) and all_fail(@branches, reading))
        and covers(outcome.left.undecided, reading)
          == (@may_get(ranges, reading)
            and may_pass(@branches, reading)
            and not all_fail(@branches, reading))
    }
}

fn Chain.outcome(self, ranges: Region) -> Outcome {
  claim @has_outcome(result, ranges)

  var left = Remainder { unhandled: @arrivals(ranges) }, is_reachable = List<Bool>()
  is_reached = has_readings(left.unhandled)
  for at, branch in @branches {
    // These say what the two parts of the remainder mean.
    invariant every reading: Reading {
      covers(left.unhandled, reading)
        == (@may_get(ranges, reading) and all_fail(@branches[..at], reading))
    }

    invariant every reading: Reading {
      covers(left.undecided, reading)
        == (@may_get(ranges, reading)
          and may_pass(@branches[..at], reading)
          and not all_fail(@branches[..at], reading))
    }

    is_reachable.push(left.subtract(branch.condition))
  }

  Outcome { is_reached, is_reachable, left }
}

// A default leaves nothing to list, so the regions on the way to it needn't be kept.
fn Chain.outcome_with_default(self, ranges: Region) -> Outcome {
  proved require @branches.last()?.condition is some(:constant(true))
  claim @has_outcome(result, ranges)

  obstacles = @reached_when.obstacles()
  conditions = obstacles + @branches.map(branch => branch.condition)
  is_reachable = copy entered(conditions, ranges)[obstacles.size..]
  Outcome { is_reached: is_reachable.has(true), is_reachable, left: Remainder { unhandled: [] } }
}

pub type Verdict = complete | has_gaps | passes_on | undecided | never_reached

pub data Analysis {
  verdict: Verdict,
  gaps: List<SampledRegion>,
  undecided: List<Region>,  // Whether these readings are handled rests on the unknowns.
  unknowns: List<Unknown>,
  is_reachable: List<Bool>,  // for each branch
  is_dead: List<Bool>,       // for each branch: it's unreachable, and isn't a precaution
}

pub fn Analysis.is_clean(self) -> Bool {
  (@verdict == :complete or @verdict == :passes_on) and not @is_dead.has(true)
}

pub fn Chain.analyze(self, ranges: Region, dials: [Dial?]) -> Analysis {
  // The gaps are exactly the readings that fail every condition, unless those are passed on.
  claim every reading: Reading {
    (any gap in result.gaps { gap.region.has(reading) })
      == (not @passes_on and @may_get(ranges, reading) and all_fail(@branches, reading))
  }

  claim every gap in result.gaps {
    gap.region.has(gap.sample) and ranges.has(gap.sample) and all_fail(@branches, gap.sample)
  }

  claim every reading: Reading {
    covers(result.undecided, reading)
      == (not @passes_on
        and @may_get(ranges, reading)
        and may_pass(@branches, reading)
        and not all_fail(@branches, reading))
  }

  // A branch is called unreachable just when no reading could enter it.
  claim result.is_reachable.size == @branches.size
  claim every index, is_reachable in result.is_reachable {
    is_reachable == any reading: Reading { @may_enter(index, ranges, reading) }
  }

  claim result.is_dead.size == @branches.size
  claim every index, is_dead in result.is_dead {
    is_dead == not (result.is_reachable[index] or @branches[index].is_excused(ranges))
  }

  // A complete chain has been understood in full, and no reading slips through it.
  claim if result.verdict == :complete { @is_interpreted() and @handles_all(ranges) }

  claim (result.verdict == :passes_on)
    == (@passes_on and @is_interpreted() and not @handles_all(ranges))
  claim (result.verdict == :has_gaps) == not result.gaps.is_empty()
  claim (result.verdict == :never_reached) == not any reading: Reading { @may_get(ranges, reading) }
  claim if result.verdict == :undecided { not @is_interpreted() }

  claim result.is_clean() == @is_faultless(ranges)

  // No run of the script contradicts the analysis, whichever unknown parts turn out to be true.
  claim every reading: Reading, true_parts: List<Unknown> {
    if ranges.has(reading) and @reached_when.holds(reading, true_parts) {
      @bears_out(result, reading, true_parts)
    }
  }

  claim every true_parts: List<Unknown> {
    every gap in result.gaps { @taken(gap.sample, true_parts) is none }
  }

  ends_in_default = @branches.last()?.condition is some(:constant(true))
  outcome = if ends_in_default { @outcome_with_default(ranges) } else { @outcome(ranges) }
  (is_reached, is_reachable) = (outcome.is_reached, outcome.is_reachable)
  var left = outcome.left
  has_leftovers = has_readings(left.unhandled)
  if @passes_on { left = Remainder { unhandled: [] } }
  gaps =
    merged(left.unhandled).map(region => SampledRegion { region, sample: sample_of(region, dials) })
  unknowns = @branches.flat_map(branch => branch.condition.unknowns())
  verdict = verdict_for(is_reached, has_leftovers, @passes_on, not unknowns.is_empty())
  is_dead = List.filled_by(
    @branches.size,
    at => not (is_reachable[at] or @branches[at].is_precaution(ranges)),
  )
  Analysis { verdict, gaps, undecided: merged(left.undecided), unknowns, is_reachable, is_dead }
}

table verdict_for(
  is_reached: Bool,
  has_leftovers: Bool,
  passes_on: Bool,
  has_unknowns: Bool,
) -> Verdict {
  false | _     | _     | _     => :never_reached
  true  | true  | false | _     => :has_gaps
  true  | _     | _     | true  => :undecided
  true  | true  | true  | false => :passes_on
  true  | false | _     | false => :complete
}

// The position of the branch that a run takes, or none if it takes none.
spec fn Chain.taken(self, reading: Reading, true_parts: [Unknown]) -> Int? {
  @branches.find_where(branch => branch.condition.holds(reading, true_parts))
}

// A branch that a run takes isn't called unreachable, and a reading that it leaves is reported or
// passed on.
spec fn Chain.bears_out(self, analysis: Analysis, reading: Reading, true_parts: [Unknown]) -> Bool {
  is_in_gap = any gap in analysis.gaps { gap.region.has(reading) }
  analysis.verdict != :never_reached
    and if @taken(reading, true_parts) is some(index) {
      analysis.is_reachable.get(index) == true and not is_in_gap
    } else {
      analysis.verdict != :complete
        and (@passes_on or is_in_gap or covers(analysis.undecided, reading))
    }
}

// The readings that an earlier branch takes from a later one. `thief` is the earlier one's
// position.
pub data Theft { thief: Size, regions: List<Region> }

pub fn Chain.thefts_from(self, victim: Size, ranges: Region) -> List<Theft> {
  require victim < @branches.size

  // A theft has just the readings that the victim wants, and that the thief is the first to accept.
  claim every theft in result { @is_exact(theft, victim, ranges) }

  // No stolen reading is left out.
  claim every reading: Reading {
    if @wants(victim, ranges, reading) and not may_pass(@branches[..victim], reading) {
      any theft in result { covers(theft.regions, reading) }
    }
  }

  var left = @branches[victim].condition.where_possible(@arrivals(ranges)), thefts = List<Theft>()
  for thief in 0..victim {
    invariant every reading: Reading {
      covers(left, reading)
        == (@wants(victim, ranges, reading) and may_pass(@branches[..thief], reading))
    }

    invariant every reading: Reading {
      if @wants(victim, ranges, reading) and not covers(left, reading) {
        any theft in thefts { covers(theft.regions, reading) }
      }
    }

    split = @branches[thief].condition.split(left)
    if not split.yes.is_empty() { thefts.push(Theft { thief, regions: merged(split.yes) }) }
    left = merged_if_grown(split.no + split.maybe, left.size)
  }

  thefts
}

spec fn Chain.wants(self, index: Int, ranges: Region, reading: Reading) -> Bool {
  0 <= index < @branches.size
    and @may_get(ranges, reading)
    and @branches[index].condition.at(reading) != :no
}

spec fn Chain.is_exact(self, theft: Theft, victim: Int, ranges: Region) -> Bool {
  theft.thief < victim < @branches.size and every reading: Reading {
    covers(theft.regions, reading)
      == (@wants(victim, ranges, reading)
        and may_pass(@branches[..theft.thief], reading)
        and @branches[theft.thief].condition.at(reading) == :yes)
  }
}
