import ./intervals { excluding, including }

// Each side includes its lower limit and excludes its upper one.
fn box(sides: [(F64, F64)]) -> Region {
  Region {
    sides: sides.map(((from, to)) => Interval { low: including(from), high: excluding(to) }),
  }
}

test "a cut narrows one sensor and leaves the others" {
  whole = box([(0.0, 9.0), (0.0, 9.0)])
  expect whole.above(1, including(4.0)) == box([(0.0, 9.0), (4.0, 9.0)])
  expect whole.below(0, excluding(4.0)) == box([(0.0, 4.0), (0.0, 9.0)])
  expect whole.above(0, including(9.0)) is none
}

const low = (0.0, 4.0)
const high = (4.0, 9.0)

test "four quarters merge into one region, whatever their order" {
  quarters = [box([high, high]), box([low, low]), box([high, low]), box([low, high])]
  expect merged(quarters) == [box([(0.0, 9.0), (0.0, 9.0)])]
}

test "regions that touch only at a corner stay apart, and are sorted" {
  expect merged([box([high, low]), box([low, high])]) == [box([low, high]), box([high, low])]
}

test "taking away the middle leaves a frame, with the middle's limits on the right side" {
  whole = (0.0, 9.0)
  middle = (3.0, 6.0)
  expect merged(without([box([whole, whole])], [box([middle, middle])])) == [
    box([(0.0, 3.0), whole]),
    box([middle, (0.0, 3.0)]),
    box([middle, (6.0, 9.0)]),
    box([(6.0, 9.0), whole]),
  ]
}

test "a region that's only touched stays whole, and one that's covered in parts is gone" {
  expect without([box([low, low])], [box([high, low]), box([low, high])]) == [box([low, low])]
  expect without([box([(2.0, 6.0), low])], [box([low, low]), box([high, (0.0, 9.0)])]).is_empty()
}

test "taking away a staircase leaves one region, whatever the order of its sensors" {
  // Each step has one sensor high, and all of the later ones low.
  steps = List.filled_by(40, step => box(List.filled_by(40, sensor => if sensor < step {
    (0.0, 9.0)
  } else if sensor == step {
    high
  } else {
    low
  })))

  expect without([box(List.filled(40, (0.0, 9.0)))], steps) == [box(List.filled(40, low))]
}

test "a sensor that many regions limit is cut first, wherever it comes in the order" {
  // Each of 40 sensors matters only for its own stretch of one more.
  shared_at = each(0, 20, 39)
  others = List
    .filled_by(41, own => own)
    .filter(own => own != shared_at)
    .map(own => box(List.filled_by(41, sensor => if sensor == shared_at {
      (F64(own), F64(own + 1))
    } else if sensor == own {
      high
    } else {
      (0.0, 50.0)
    })))

  // Two regions are left of each of those stretches, and two stretches are whole.
  expect without([box(List.filled(41, (0.0, 50.0)))], others).size == 2 * 40 + 2
}
