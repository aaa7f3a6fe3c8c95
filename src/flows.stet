// Follows readings through a function, to its answer or to the place where it drops them.
import ./chains { Gap }
import ./conditions { Condition }
import ./intervals { Interval }
import ./regions { Reading, Region, covers, merged, merged_if_grown, without }
import ./samples { sample_of }

// Which readings may take a step. A condition's unknown parts may go either way, each time. After
// `new_reading`, as in a loop's next lap, that sensor may be anywhere in its range.
pub type Move = always | holds(Condition) | does_not_hold(Condition) | new_reading(sensor: Size)

pub data Step { move: Move, to: Size }

// A reading goes on from a junction by any step that it may take. A drop with no line is the
// function's end.
pub type Point = junction(List<Step>) | answer | drop(line: Int?)

// Readings start at the first point. Following them is quickest if only loops lead back to an
// earlier one.
pub data Flow { points: List<Point> }

fn Move.apply(self, regions: [Region], ranges: Region) -> List<Region> {
  match self {
    :always => copy regions
    :holds(condition) => merged_if_grown(condition.where_possible(regions), regions.size)
    :does_not_hold(condition) => {
      split = condition.split(regions)
      merged_if_grown(split.no + split.maybe, regions.size)
    }
    :new_reading(sensor) => widened(regions, sensor, ranges.sides[sensor])
  }
}

fn widened(regions: [Region], sensor: Size, range: Interval) -> List<Region> {
  var wide = List<Region>()
  for region in regions { wide = joined(wide, [region.with_side(sensor, range)]) }
  wide
}

// No reading is added twice, or each fork that joins up again would double the regions.
fn joined(take regions: List<Region>, take more: List<Region>) -> List<Region> {
  if regions.is_empty() { return more }
  size_before = max(regions.size, more.size)
  regions += without(more, regions)
  merged_if_grown(regions, size_before)
}

// Whether the readings that get to a point have to be kept: it's an ending, or it closes a loop.
fn Flow.is_remembered(self, at: Size) -> Bool {
  if @points[at] is :junction(steps) { steps.any(step => step.to <= at) } else { true }
}

// The readings that may get to each point that's remembered.
fn Flow.arrivals(self, ranges: Region) -> List<List<Region>> {
  var arrived = List.filled(@points.size, List<Region>()), waiting = copy arrived, at = 0
  waiting[0] = [ranges]
  while at < @points.size {
    // Only new readings go on, so every loop settles.
    fresh = without(replace(edit waiting[at], []), arrived[at])
    var next = at + 1
    if @points[at] is :junction(steps) and not fresh.is_empty() {
      for step in steps {
        waiting[step.to] =
          joined(replace(edit waiting[step.to], []), step.move.apply(fresh, ranges))
        next = min(next, step.to)
      }
    }

    if @is_remembered(at) { arrived[at] += fresh }
    at = next
  }

  arrived
}

// The readings that are dropped at one place. Those in `sure` can't end up anywhere else.
pub data Drop { line: Int?, sure: List<Gap>, possible: List<Region> }

// The places where a reading may be dropped, in the order of their points.
pub fn Flow.drops(self, ranges: Region) -> List<Drop> {
  arrived = @arrivals(ranges)
  endings = List.filled_by(@points.size, at => at).filter(at => @points[at] is not :junction(_))
  var drops = List<Drop>()
  for at in endings {
    if @points[at] is :drop(line) and not arrived[at].is_empty() {
      elsewhere = endings.filter(other => other != at).flat_map(other => arrived[other])
      sure = merged(without(arrived[at], elsewhere))
      drops.push(Drop {
        line,
        sure: sure.map(region => Gap { region, sample: sample_of(region) }),
        possible: merged(without(arrived[at], sure)),
      })
    }
  }

  drops
}
