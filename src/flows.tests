import ./conditions { Unknown }
import ./intervals { Interval, excluding, including }
import ./levels { level_of }

const unknown: Condition = :unknown(Unknown { line: 1, source: "is_open()", reason: "a call" })

fn span(from: F64, to: F64) -> Region {
  Region { sides: [Interval { low: including(from), high: excluding(to) }] }
}

fn test_of(condition: Condition, yes: Size, no: Size) -> Point {
  :junction([
    Step { move: :holds(condition), to: yes },
    Step { move: :does_not_hold(condition), to: no },
  ])
}

fn fork(targets: [Size]) -> Point { :junction(targets.map(to => Step { move: :always, to })) }

// Follows one sensor, whose range is from 0 up to 100.
fn drops_of(points: [Point]) -> List<Drop> {
  Flow { points: copy points }.drops(span(0.0, 100.0), [none])
}

test "a reading that has only one way to go is sure to be dropped" {
  sure = [SampledRegion { region: span(40.0, 100.0), sample: [level_of(70.0)] }]
  expect drops_of([test_of(:under(0, 40.0), 1, 2), :answer, :drop(7)])
    == [Drop { at: 2, line: 7, sure, possible: [] }]
}

test "a place that no reading gets to isn't listed" {
  expect drops_of([test_of(:under(0, 100.0), 1, 2), :answer, :drop(none)]).is_empty()
}

test "a reading that may end up at an answer, or at another drop, is only possibly dropped" {
  other = each(Point.answer, Point.drop(3))
  drops = drops_of([test_of(:both(:under(0, 40.0), unknown), 1, 2), other, :drop(none)])
  expect drops.last()?.sure.map(sampled => sampled.region) == [span(40.0, 100.0)]
  expect drops.last()?.possible == [span(0.0, 40.0)]
}

test "a reading is sure to be dropped if both ways of an unknown condition lead there" {
  drops = drops_of([test_of(unknown, 1, 2), fork([3]), fork([3]), :drop(none)])
  expect drops[0].sure.map(sampled => sampled.region) == [span(0.0, 100.0)]
    and drops[0].possible.is_empty()
}

test "readings are followed back round a loop" {
  drops = drops_of([
    fork([2]),
    fork([4]),
    test_of(:under(0, 40.0), 1, 3),
    fork([2, 5]),
    :drop(1),
    :answer,
  ])
  expect drops[0].sure.map(sampled => sampled.region) == [span(0.0, 40.0)]
    and drops[0].possible.is_empty()
}

test "forks that join up again don't multiply the regions" {
  forks = List.filled_by(100, at => fork([at + 1, at + 1]))
  expect drops_of(forks + [:drop(none)])[0].sure.size == 1
}

fn straightened_start(points: [Point]) -> Point {
  Flow { points: copy points }.straightened(span(0.0, 100.0)).points[0]
}

test "a test is skipped if every reading goes on to the same points, whichever way it goes" {
  dead_drop = [test_of(:under(0, 40.0), 2, 1), test_of(:under(0, 0.0), 3, 2), :answer, :drop(none)]
  expect straightened_start(dead_drop) == fork([2])

  handled = [test_of(:under(0, 40.0), 1, 2), fork([3, 4]), fork([3, 4]), :answer, :drop(none)]
  expect straightened_start(handled) == fork([3, 4])
}

test "a test is kept if it decides where a reading goes" {
  start = test_of(:under(0, 40.0), 1, 2)
  other_way = each(fork([0]), fork([3]), fork([2, 3]))
  expect straightened_start([start, other_way, :answer, :drop(none)]) == start
}
