// Turns surveyed points into the obstacles that a beam is checked against.
//
// The earth's bulge and the beam's width are greatest in the middle of a path, so a beam can clear
// two surveyed points and still be blocked between them. The gaps are therefore filled in, most
// closely near the antennas, where the beam widens fastest.
part proofs/profile

import ./beam { Antennas, Allowances, Distance, Elevation, Feature, Kilohertz, Obstacle, RadioPath }

const longest_gap = 20_000

// Each obstacle is made this much taller, which covers all that can bulge between it and the next.
const padding = 1

// `top` is the top of the trees, or the ground if there are none.
pub data Point { at: Distance, ground: Elevation, top: Elevation, name: Text? = none }
  where top >= ground

fn Point.has_trees(self) -> Bool { @top > @ground }

// The top of what the survey says is at a place from one point to the next, in micrometres that are
// rounded up. The claims measure the code against this, so it must share no helper with the code.
pub spec fn surface_um(start: Point, end: Point, at: Int) -> Int {
  opaque

  if at <= start.at { return 1000 * start.top }
  if at >= end.at { return 1000 * end.top }
  (1000 * weighted_ends(start, end, at)).ceil_div(end.at - start.at)
}

spec fn weighted_ends(start: Point, end: Point, at: Int) -> Int {
  if start.top > start.ground and end.top > end.ground {
    start.top * (end.at - at) + end.top * (at - start.at)
  } else {
    start.ground * (end.at - at) + end.ground * (at - start.at)
  }
}

// Whether the beam would have room at a place if all that's surveyed were `growth` taller.
pub spec fn has_room_over(
  points: [Point],
  path: RadioPath,
  antennas: Antennas,
  at: Int,
  growth: Int,
) -> Bool {
  every index in 1..points.size {
    (start, end) = (points[index - 1], points[index])
    if start.at <= at <= end.at {
      path.has_room(antennas, at, surface_um(start, end, at) + 1000 * growth)
    }
  }
}

fn runs_forward(points: [Point]) -> Bool {
  points.size >= 2
    and points[0].at == 0
    and every index in 1..points.size { points[index - 1].at < points[index].at }
}

pub fn radio_path(points: [Point], frequency: Kilohertz, allowances: Allowances) -> RadioPath {
  require runs_forward(points)
  claim result.length == points[points.size - 1].at
  claim result.frequency == frequency and result.allowances == allowances

  // The clearance holds at every millimetre, and not just where it was checked.
  claim every antennas: Antennas {
    spare = result.clearance(antennas).spare
    every at in 0..=result.length { has_room_over(points, result, antennas, at, spare) }
  } by {
    nothing_is_missed(points, result, antennas)
  }

  // It's within 6 mm of the truth at the place that's said to govern it.
  claim every antennas: Antennas {
    tightest = result.clearance(antennas)
    not has_room_over(points, result, antennas, tightest.obstacle.at, tightest.spare + 6)
  } by {
    nothing_is_made_up(points, result, antennas)
  }

  // An antenna that's level with the ground or the trees at its own end is blocked.
  claim every antennas: Antennas {
    if result.is_clear(antennas) {
      antennas.near > points[0].top and antennas.far > points[points.size - 1].top
    }
  } by {
    ends_are_cleared(points, result, antennas)
  }

  length = points[points.size - 1].at
  var obstacles = List<Obstacle>()
  for index, point in points {
    invariant every done in 1..index {
      is_stretch_covered(obstacles, points[done - 1], points[done], length, frequency)
    }

    invariant index == 0
      or is_checked(obstacles, points[index - 1].at, 1000 * points[index - 1].top)

    spec before = obstacles
    if index > 0 {
      obstacles.append(obstacles_between(points[index - 1], point, length, frequency))
    }

    feature = feature_at(points, index)
    obstacles.push(Obstacle { at: point.at, top: point.top + padding, feature, name: point.name })

    prove every done in 1..index {
      is_stretch_covered(obstacles, points[done - 1], points[done], length, frequency)
    } by {
      more_obstacles_cover(before, obstacles, points[done - 1], points[done], length, frequency)
    }

    prove if index > 0 {
      is_stretch_covered(obstacles, points[index - 1], point, length, frequency)
    }
  }

  RadioPath { length, frequency, allowances, obstacles }
}

fn feature_at(points: [Point], index: Int) -> Feature {
  point = points[index]
  if point.has_trees() { return :trees }

  // A ridge stands above the straight line between its neighbours.
  before = points.get(index - 1) else return :ground
  after = points.get(index + 1) else return :ground
  line = on_slope(before.ground, after.ground, point.at - before.at, after.at - before.at)
  if point.ground > line { :ridge } else { :ground }
}

// The ground runs straight from one point to the next, and so does the canopy if both have trees.
fn obstacles_between(
  start: Point,
  end: Point,
  length: Distance,
  frequency: Kilohertz,
) -> List<Obstacle> {
  require start.at < end.at <= length
  claim every at in start.at..end.at { is_covered(result, start, end, at, length, frequency) }
  claim every obstacle in result { is_on_surface(obstacle, start, end) }

  (feature, first, last) = if start.has_trees() and end.has_trees() {
    (Feature.trees, start.top, end.top)
  } else {
    (Feature.ground, start.ground, end.ground)
  }

  var found = List<Obstacle>(), at = start.at, step = longest_gap
  loop {
    invariant start.at <= at < end.at and step >= 1
    invariant is_stop(found, start, end, at)
    invariant every done in start.at..at { is_covered(found, start, end, done, length, frequency) }

    step = safe_step(at, min(step + step / 4 + 1, end.at - at), length, frequency)
    at += step
    if at == end.at { return found }

    top = on_slope(first, last, at - start.at, end.at - start.at)
    name = if feature is :trees { canopy_name(start, end, at) } else { none }
    found.push(Obstacle { at, top: top + padding, feature, name })
    proof rounds_up_surface(start, end, at, top)
  }
}

// The nearer point's name, or the earlier's in a tie. If that has none, it's the other's.
fn canopy_name(start: Point, end: Point, at: Distance) -> Text? {
  if at - start.at <= end.at - at { start.name else end.name } else { end.name else start.name }
}

// How far it is to the next place that has to be checked.
fn safe_step(from: Distance, most: Int, length: Distance, frequency: Kilohertz) -> Int {
  require 1 <= most <= length - from
  claim 1 <= result <= most and is_safe_step(from, from + result, length, frequency)

  var step = min(most, longest_gap)
  while step > 1 and not beam.is_zone_straight(from, from + step, length, frequency) {
    step = step * 2 / 3
  }

  step
}

fn on_slope(first: Elevation, last: Elevation, offset: Distance, gap: Distance) -> Elevation {
  claim (result - 1) * gap < first * (gap - offset) + last * offset <= result * gap

  first + ((last - first) * offset).ceil_div(gap)
}
