import random
import ./beam { Antennas }

const usual = Allowances { k_millionths: 1_333_000, fresnel_percent: 60 }

fn surveyed(at_m: Int, ground_m: Int, trees_m: Int = 0) -> Point {
  Point { at: at_m * 1000, ground: ground_m * 1000, top: (ground_m + trees_m) * 1000 }
}

test "the ground runs straight between points, and a point above that line is a ridge" {
  points = [surveyed(0, 100), surveyed(20, 110), surveyed(45, 60), surveyed(50, 60)]
  obstacles = radio_path(points, 5_800_000, usual).obstacles
  expect points.all(point => obstacles.any(found => found.at == point.at))
  for found in obstacles {
    ground = min(100_000 + found.at.ceil_div(2), max(150_000 - 2 * found.at, 60_000))
    expect found.top == ground + 1
    expect found.feature == if found.at == 20_000 { :ridge } else { :ground }
  }
}

test "a canopy joins two points that have trees, but not a lone tree to its neighbours" {
  points = [surveyed(0, 100, 10), surveyed(20, 100, 20), surveyed(40, 100)]
  for found in radio_path(points, 5_800_000, usual).obstacles {
    if found.at <= 20_000 {
      expect found.feature is :trees and found.top == 110_001 + found.at.ceil_div(2)
    } else {
      expect found.feature is :ground and found.top == 100_001
    }
  }
}

// Points with and without trees and names. Some are so close that a place is just halfway.
fn random_points(seed: u64) -> List<Point> {
  var rng = random.new(seed)
  var points = List<Point>(), at = 0
  for index in 0..rng.between(2, 7) {
    ground = rng.below(3000)
    top = ground + if rng.chance(0.6) { rng.between(1, 3000) } else { 0 }
    points.push(Point {
      at,
      ground,
      top,
      name: if rng.chance(0.6) { "Point {index}" } else { none },
    })

    at += rng.between(1, if rng.chance(0.5) { 6 } else { 5000 })
  }

  points
}

// The points that give a place its name: the one that's there, or the two that a canopy joins.
fn naming_points(points: [Point], at: Int) -> List<Point> {
  next = points.partition_point(point => point.at < at)
  if points[next].at == at { return [points[next]] }
  around = copy points[next - 1..=next]
  if around.all(point => point.top > point.ground) { around } else { [] }
}

test "a place has its point's name, or in a canopy the nearer name, or the earlier in a tie" (
  seed: u64,
) {
  points = random_points(seed)
  for found in radio_path(points, 5_800_000, usual).obstacles {
    named = naming_points(points, found.at).filter(point => point.name is not none)
    expect found.name == named.min_by(point => ((point.at - found.at).abs(), point.at))?.name
  }
}

test "a 10 m link that's level with the canopy is blocked by all of its clear space" {
  path = radio_path([surveyed(0, 0, 8), surveyed(10, 0, 8)], 900_000, usual)
  level = Antennas { near: 8000, far: 8000 }
  expect not path.is_clear(level)

  // In the middle the beam needs 547.5 mm.
  tightest = path.clearance(level)
  expect tightest.spare == -550 and tightest.obstacle.feature is :trees
}

test "an antenna on the bare ground is blocked, even if the ground falls away" {
  path = radio_path([surveyed(0, 100), surveyed(500, 0), surveyed(1000, 100)], 5_800_000, usual)
  expect not path.is_clear(Antennas { near: 100_000, far: 103_000 })
  expect path.is_clear(Antennas { near: 100_100, far: 103_000 })
}

type Span = Int where 1 <= it <= 30_000

test "the clearance is within 6 mm of the textbook's at the worst millimetre, and never above it" (
  length: Span,
  start: Span,
  end: Span,
  near: Span,
  far: Span,
  frequency: Kilohertz,
  allowances: Allowances,
) {
  wavelength = 299_792_458.0 / F64(frequency)
  var least = F64.infinity()
  for at in 0..=length {
    (d1, d2) = (F64(at), F64(length - at))
    height = (F64(near - start) * d2 + F64(far - end) * d1) / (d1 + d2)
    bulge = d1 * d2 / (2.0 * 6371.0 * F64(allowances.k_millionths))
    radius = (wavelength * d1 * d2 / (d1 + d2)).sqrt()
    least = min(least, height - bulge - radius * F64(allowances.fresnel_percent) / 100.0)
  }

  points = [Point { at: 0, ground: start, top: start }, Point { at: length, ground: end, top: end }]
  spare = radio_path(points, frequency, allowances).clearance(Antennas { near, far }).spare
  expect least - 6.0 <= F64(spare) <= least
}

test "the earth's curve blocks a flat path that was only surveyed at its ends" {
  path = radio_path([surveyed(0, 0), surveyed(20_000, 0)], 5_800_000, usual)

  // In the middle the earth rises 5.89 m, and the beam needs 9.65 m more.
  expect not path.is_clear(Antennas { near: 15_500, far: 15_500 })
  expect path.is_clear(Antennas { near: 15_600, far: 15_600 })
}
