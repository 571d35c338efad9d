// Turns surveyed points into the obstacles that a beam is checked against.
//
// The earth's bulge and the beam's width are greatest in the middle of a path, so a beam can clear
// two surveyed points and still be blocked between them. The gaps are therefore filled in.
import ./beam { Distance, Elevation, Feature, Obstacle }

const longest_gap = 10_000

// `top` is the top of the trees, or the ground if there are none.
pub data Point { at: Distance, ground: Elevation, top: Elevation, name: Text? = none }
  where top >= ground

fn Point.has_trees(self) -> Bool { @top > @ground }

// The points have to be in order of distance. So are the obstacles.
pub fn obstacles(points: [Point]) -> List<Obstacle> {
  var found = List<Obstacle>()
  for index, point in points {
    if index > 0 { found.append(obstacles_between(points[index - 1], point)) }
    feature = feature_at(points, index)
    found.push(Obstacle { at: point.at, top: point.top, feature, name: point.name })
  }

  found
}

fn feature_at(points: [Point], index: Int) -> Feature {
  point = points[index]
  if point.has_trees() { return :trees }

  // A ridge stands above the straight line between its neighbours.
  before = points.get(index - 1) else return :ground
  after = points.get(index + 1) else return :ground
  line = on_slope(before.ground, after.ground, point.at - before.at, after.at - before.at)
  if point.ground > line { :ridge } else { :ground }
}

// The ground runs straight from one point to the next, and so does the canopy if both have trees.
fn obstacles_between(start: Point, end: Point) -> List<Obstacle> {
  (feature, first, last) = if start.has_trees() and end.has_trees() {
    (Feature.trees, start.top, end.top)
  } else {
    (Feature.ground, start.ground, end.ground)
  }

  gap = end.at - start.at
  var found = List<Obstacle>()
  for offset in longest_gap..gap by longest_gap {
    found.push(Obstacle { at: start.at + offset, top: on_slope(first, last, offset, gap), feature })
  }

  found
}

fn on_slope(first: Elevation, last: Elevation, offset: Distance, gap: Distance) -> Elevation {
  first + ((last - first) * offset).ceil_div(gap)
}
