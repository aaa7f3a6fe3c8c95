import ./intervals { Bound, Interval, excluding, including }
import ./levels { level_of }

const unknown: Condition = :unknown(Unknown { line: 1, source: "is_open()", reason: "a call" })

fn span(low: Bound, high: Bound) -> Region { Region { sides: [Interval { low, high }] } }

// Analyzes a chain over one sensor, whose range is from 0 to 100.
fn analyzed(conditions: [Condition], reached_when: Condition = :constant(true)) -> Analysis {
  branches = conditions.map(condition => Branch { line: 1, source: "", condition })
  Chain { line: 1, reached_when, branches }.analyze(span(including(0.0), including(100.0)), [none])
}

fn over(limit: F64) -> Condition { :opposite(:at_most(0, limit)) }

test "a limit that both neighbors exclude is a gap of one reading" {
  analysis = analyzed([:under(0, 40.0), over(40.0)])
  expect analysis.verdict == :has_gaps
  expect analysis.gaps
    == [SampledRegion { region: span(including(40.0), including(40.0)), sample: [level_of(40.0)] }]
}

test "a limit that one neighbor includes leaves no gap" {
  expect analyzed([:at_most(0, 40.0), over(40.0)]).verdict == :complete
}

test "a branch is unreachable if it's shadowed or out of range, but one reading is enough" {
  analysis = analyzed([over(50.0), over(80.0), :under(0, 0.0), :under(0, 50.0), over(49.0)])
  expect analysis.is_reachable == [true, false, false, true, true]
}

test "a chain with an unknown condition isn't complete, even with an else" {
  analysis = analyzed([unknown, :constant(true)])
  expect analysis.verdict == :undecided and analysis.is_reachable == [true, true]
  expect analyzed([:constant(true), unknown]).verdict == :undecided
}

test "readings that an unknown condition may take aren't a gap" {
  analysis = analyzed([:both(over(60.0), unknown), :under(0, 40.0)])
  expect analysis.gaps.map(gap => gap.region) == [span(including(40.0), including(60.0))]
  expect analysis.undecided == [span(excluding(60.0), including(100.0))]
}

test "only the readings that get to a chain count" {
  expect analyzed([over(50.0)], reached_when: over(60.0)).verdict == :complete
  expect analyzed([over(50.0)], reached_when: over(100.0)).verdict == :never_reached
}
