// Words what was found. Regions and samples are written as Python, so they can be pasted into a
// script.
import ./chains { Analysis, Chain, Verdict }
import ./flows { Drop }
import ./intervals { Bound, Interval }
import ./levels { Level, number_at }
import ./regions { Reading, Region }
import ./scripts { Function }
import ./sensors { Sensor, dials_of, ranges_of }

// The fewest digits that Python reads back as the same float.
fn number_text(level: Level) -> Text {
  number = number_at(level)

  // Without an exponent, Python would read an int, and one this large may differ from the float.
  if number.abs() > 1e15 and number.decimal_digits() is some((digits, exponent)) {
    return "{digits}e{exponent}"
  }

  "{number}"
}

fn less_sign(bound: Bound) -> Str {
  if bound.is_included { "<=" } else { "<" }
}

fn side_text(name: Str, side: Interval) -> Text {
  if side.first() == side.last() { return "{name} == {number_text(side.first())}" }
  low = "{number_text(side.low.limit)} {less_sign(side.low)}"
  high = "{less_sign(side.high)} {number_text(side.high.limit)}"
  "{low} {name} {high}"
}

// Leaves out each sensor that may be anywhere in its range, unless they all may.
fn region_text(sensors: [Sensor], region: Region) -> Text {
  is_whole = region == ranges_of(sensors)
  var parts = List<Text>()
  for at, side in region.sides {
    if is_whole or side != sensors[at].range { parts.push(side_text(sensors[at].name, side)) }
  }

  parts.join(" and ")
}

fn reading_text(sensors: [Sensor], reading: Reading) -> Text {
  var parts = List<Text>()
  for at, level in reading { parts.push("{sensors[at].name}={number_text(level)}") }
  parts.join(", ")
}

table verdict_text(verdict: Verdict) -> Str {
  :complete      => "complete"
  :has_gaps      => "has gaps"
  :passes_on     => "passes on"
  :undecided     => "undecided"
  :never_reached => "never reached"
}

pub type Report {
  file: Text,
  sensors: List<Sensor>,
  lists_overlaps: Bool,
  pub readonly lines: List<Text> = [],
  pub readonly is_clean: Bool = true,  // Nothing so far needs an engineer's attention.
}

pub fn Report.new(file: Str, sensors: [Sensor], lists_overlaps: Bool = false) -> Report {
  Report { file, sensors: copy sensors, lists_overlaps }
}

pub fn Report.add_function(edit self, function: Function) {
  // A function is passed just when it has a chain, can't drop a reading, and has only faultless
  // chains. So it's never passed with an unknown condition, or an unhandled reading that isn't
  // passed on.
  claim @is_clean
    == (old @is_clean
      and not function.chains.is_empty()
      and not (function.flow is some(flow) and flow.may_drop(ranges_of(@sensors)))
      and every chain in function.chains { chain.is_faultless(ranges_of(@sensors)) })

  if function.chains.is_empty() {
    @lines.push("{@file}:{function.line}: {function.name}: no chain to check")
    @is_clean = false
  }

  for chain in function.chains {
    analysis = chain.analyze(ranges_of(@sensors), dials_of(@sensors))
    @lines.push("{@file}:{chain.line}: {function.name}: {verdict_text(analysis.verdict)}")
    @lines += details(@sensors, chain, analysis, @lists_overlaps)
    if not analysis.is_clean() { @is_clean = false }
  }

  if function.flow is some(flow) {
    drops = flow.drops(ranges_of(@sensors), dials_of(@sensors))
    @lines.push("{@file}:{function.line}: {function.name}: {drops_verdict(drops)}")
    for drop in drops { @lines += drop_lines(@sensors, drop) }
    if not drops.is_empty() { @is_clean = false }
  }
}

fn drops_verdict(drops: [Drop]) -> Str {
  if drops.is_empty() { return "always answers" }
  if drops.all(drop => drop.sure.is_empty()) { "may drop readings" } else { "drops readings" }
}

fn drop_lines(sensors: [Sensor], drop: Drop) -> List<Text> {
  place = if drop.line is some(line) { "line {line}" } else { "the end" }
  var lines = List<Text>()
  for sampled in drop.sure {
    lines.push("  dropped at {place}: {region_text(sensors, sampled.region)}")
    lines.push("    sample: {reading_text(sensors, sampled.sample)}")
  }

  for region in drop.possible {
    lines.push("  possibly dropped at {place}: {region_text(sensors, region)}")
  }

  lines
}

fn details(
  sensors: [Sensor],
  chain: Chain,
  analysis: Analysis,
  lists_overlaps: Bool,
) -> List<Text> {
  var lines = List<Text>()
  if analysis.verdict == :never_reached { return lines }

  for unknown in analysis.unknowns {
    lines.push("  can't interpret line {unknown.line}: {unknown.source}")
    lines.push("    {unknown.reason}")
  }

  for gap in analysis.gaps {
    lines.push("  gap: {region_text(sensors, gap.region)}")
    lines.push("    sample: {reading_text(sensors, gap.sample)}")
  }

  for region in analysis.undecided { lines.push("  possible gap: {region_text(sensors, region)}") }

  for at, branch in chain.branches {
    if analysis.is_dead[at] {
      lines.push("  unreachable line {branch.line}: {branch.source}")
      lines += why_unreachable(sensors, chain, at)
    } else if lists_overlaps and not branch.is_default {
      thefts = theft_lines(sensors, chain, at)
      if not thefts.is_empty() {
        lines.push("  overlapped line {branch.line}: {branch.source}")
      }

      lines += thefts
    }
  }

  lines
}

fn why_unreachable(sensors: [Sensor], chain: Chain, at: Size) -> List<Text> {
  if chain.branches[at].is_default { return ["    the earlier branches take every reading"] }
  thefts = theft_lines(sensors, chain, at)
  if thefts.is_empty() { ["    no reading that gets to the chain satisfies it"] } else { thefts }
}

fn theft_lines(sensors: [Sensor], chain: Chain, victim: Size) -> List<Text> {
  var lines = List<Text>()
  for theft in chain.thefts_from(victim, ranges_of(sensors)) {
    for region in theft.regions {
      lines.push("    line {chain.branches[theft.thief].line} takes {region_text(sensors, region)}")
    }
  }

  lines
}
