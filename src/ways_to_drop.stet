// A quick test that can rule out every drop, without cutting any region. It opens each step that
// some reading may take to all readings, and looks for a way to a drop.
part of flows

// Whether there's a way to a drop, if each step that some reading may take is open to all.
fn Flow.has_way_to_drop(self, ranges: Region) -> Bool {
  claim if @may_drop(ranges) { result }

  opened = Flow { points: @points.map(point => point.opened(ranges)) }
  arrived = opened.arrivals(ranges)
  spec low = ranges.lowest()
  prove every at: Int, reading: Reading, count: Count {
    if @gets_in(ranges, at, reading, count.steps) { opened.may_get(ranges, at, low) }
  } by {
    @is_outdone_by(opened, ranges, low, at, reading, count.steps)
  }

  for at, point in @points {
    if point is :drop(_) and has_readings(arrived[at]) { return true }
  }

  false
}

fn Point.opened(self, ranges: Region) -> Point {
  claim @is_open_in(result, ranges)

  :junction(steps) = self else return self
  straight_to(steps.filter(step => has_readings(step.move.results(ranges))).map(step => step.to))
}

spec fn Point.is_open_in(self, opened: Point, ranges: Region) -> Bool {
  if self is :junction(steps) {
    opened is :junction(ways) and every step in steps, before: Reading, after: Reading {
      if ranges.has(before) and step.move.allows(ranges, before, after) {
        any way in ways { way.to == step.to and way.move is :always }
      }
    }
  } else {
    opened is not :junction(_)
  }
}

proof fn Flow.is_outdone_by(
  self,
  opened: Flow,
  ranges: Region,
  low: Reading,
  at: Int,
  reading: Reading,
  steps: Int,
) {
  require ranges.has(low), opened.points.size == @points.size
  require every from, point in @points { point.is_open_in(opened.points[from], ranges) }
  claim if @gets_in(ranges, at, reading, steps) { opened.gets_in(ranges, at, low, steps) }

  if steps > 0 {
    prove every from: Int, before: Reading {
      if @gets_in(ranges, from, before, steps - 1) { opened.gets_in(ranges, from, low, steps - 1) }
    } by {
      @is_outdone_by(opened, ranges, low, from, before, steps - 1)
    }
  }
}
