// Turns surveyed points into the obstacles that a beam is checked against.
//
// The earth's bulge and the beam's width are greatest in the middle of a path, so a beam can clear
// two surveyed points and still be blocked between them. The gaps are therefore filled in, most
// closely near the antennas, where the beam widens fastest.
import ./beam { Allowances, Distance, Elevation, Feature, Kilohertz, Obstacle, RadioPath }

const longest_gap = 20_000

// Each obstacle is made this much taller, which covers all that can bulge between it and the next.
const padding = 1

// `top` is the top of the trees, or the ground if there are none.
pub data Point { at: Distance, ground: Elevation, top: Elevation, name: Text? = none }
  where top >= ground

fn Point.has_trees(self) -> Bool { @top > @ground }

// The points have to start at 0 and run forward.
pub fn radio_path(points: [Point], frequency: Kilohertz, allowances: Allowances) -> RadioPath {
  length = points[points.size - 1].at
  var obstacles = List<Obstacle>()
  for index, point in points {
    if index > 0 {
      obstacles.append(obstacles_between(points[index - 1], point, length, frequency))
    }

    feature = feature_at(points, index)
    obstacles.push(Obstacle { at: point.at, top: point.top + padding, feature, name: point.name })
  }

  RadioPath { length, frequency, allowances, obstacles }
}

fn feature_at(points: [Point], index: Int) -> Feature {
  point = points[index]
  if point.has_trees() { return :trees }

  // A ridge stands above the straight line between its neighbours.
  before = points.get(index - 1) else return :ground
  after = points.get(index + 1) else return :ground
  line = on_slope(before.ground, after.ground, point.at - before.at, after.at - before.at)
  if point.ground > line { :ridge } else { :ground }
}

// The ground runs straight from one point to the next, and so does the canopy if both have trees.
fn obstacles_between(
  start: Point,
  end: Point,
  length: Distance,
  frequency: Kilohertz,
) -> List<Obstacle> {
  (feature, first, last) = if start.has_trees() and end.has_trees() {
    (Feature.trees, start.top, end.top)
  } else {
    (Feature.ground, start.ground, end.ground)
  }

  var found = List<Obstacle>(), at = start.at, step = longest_gap
  loop {
    step = safe_step(at, min(step + step / 4 + 1, end.at - at), length, frequency)
    at += step
    if at == end.at { return found }
    top = on_slope(first, last, at - start.at, end.at - start.at)
    found.push(Obstacle { at, top: top + padding, feature })
  }
}

// How far it is to the next place that has to be checked.
fn safe_step(from: Distance, most: Int, length: Distance, frequency: Kilohertz) -> Int {
  var step = min(most, longest_gap)
  while step > 1 and not beam.is_zone_straight(from, from + step, length, frequency) {
    step = step * 2 / 3
  }

  step
}

fn on_slope(first: Elevation, last: Elevation, offset: Distance, gap: Distance) -> Elevation {
  first + ((last - first) * offset).ceil_div(gap)
}
