import ./intervals { excluding, including }

// Each side includes its lower limit and excludes its upper one.
fn box(sides: [(F64, F64)]) -> Region {
  Region {
    sides: sides.map(((from, to)) => Interval { low: including(from), high: excluding(to) }),
  }
}

test "a cut narrows one sensor and leaves the others" {
  whole = box([(0.0, 9.0), (0.0, 9.0)])
  expect whole.above(1, including(4.0)) == box([(0.0, 9.0), (4.0, 9.0)])
  expect whole.below(0, excluding(4.0)) == box([(0.0, 4.0), (0.0, 9.0)])
  expect whole.above(0, including(9.0)) is none
}

const low = (0.0, 4.0)
const high = (4.0, 9.0)

test "four quarters merge into one region, whatever their order" {
  quarters = [box([high, high]), box([low, low]), box([high, low]), box([low, high])]
  expect merged(quarters) == [box([(0.0, 9.0), (0.0, 9.0)])]
}

test "regions that touch only at a corner stay apart, and are sorted" {
  expect merged([box([high, low]), box([low, high])]) == [box([low, high]), box([high, low])]
}
