const km = 1_000_000
const usual = Allowances { k_millionths: 1_333_000, fresnel_percent: 60 }

fn ten_km_path(take obstacles: List<Obstacle>) -> RadioPath {
  RadioPath { length: 10 * km, frequency: 5_800_000, allowances: usual, obstacles }
}

test "halfway along 10 km, the earth rises 1.47 m and a 5.8 GHz beam's radius is 11.37 m" {
  expect earth_bulge(5 * km, 5 * km, usual) == 1472
  expect fresnel_radius(5 * km, 5 * km, 5_800_000) == 11_368
}

test "a radius is rounded up only once, however short the path" {
  expect fresnel_radius(1, 1, 30_000) == 71  // The root of 9,993 × 0.5 is 70.7.
}

test "a beam with exactly the space that it needs is clear, and a millimetre lower it isn't" {
  path = ten_km_path([Obstacle { at: 5 * km, top: 100_000, feature: :ridge }])
  needed = 100_000 + 1472 + 6821
  expect path.is_clear(Antennas { near: needed, far: needed })
  expect not path.is_clear(Antennas { near: needed, far: needed - 1 })
}

test "which obstacle governs depends on which end is higher" {
  tree = Obstacle { at: km, top: 100_000, feature: :trees }
  ridge = Obstacle { at: 9 * km, top: 105_000, feature: :ridge }
  path = ten_km_path([tree, ridge])
  expect path.clearance(Antennas { near: 100_000, far: 130_000 }).obstacle == tree
  expect path.clearance(Antennas { near: 130_000, far: 100_000 }).obstacle == ridge
}

test "of two ridges or trees with the same to spare, the earlier is given" {
  ground = Obstacle { at: 5 * km, top: 110_000, feature: :ground }
  tree = Obstacle { at: km, top: 100_000, feature: :trees }
  ridge = Obstacle { at: 9 * km, top: 100_000, feature: :ridge }
  path = ten_km_path([tree, ground, ridge])
  expect path.ridge_or_tree_clearance(Antennas { near: 120_000, far: 120_000 })?.obstacle == tree
  expect path.ridge_or_tree_clearance(Antennas { near: 120_000, far: 119_990 })?.obstacle == ridge
}

test "the spare height is never above the textbook's, and is within a few millimetres of it" (
  before_m: u16,
  after_m: u16,
  top: Elevation,
  antennas: Antennas,
  frequency: Kilohertz,
  allowances: Allowances,
) {
  (d1, d2) = (F64(before_m), F64(after_m) + 1.0)
  wavelength = 299_792.458 / F64(frequency)
  radius = (wavelength * d1 * d2 / (d1 + d2)).sqrt()
  bulge = d1 * d2 / (2.0 * 6.371 * F64(allowances.k_millionths))
  centre = F64(antennas.near) + F64(antennas.far - antennas.near) * d1 / (d1 + d2)
  textbook = centre - F64(top) - 1000.0 * (bulge + radius * F64(allowances.fresnel_percent) / 100.0)

  at = Int(before_m) * 1000
  length = at + (Int(after_m) + 1) * 1000
  obstacle = Obstacle { at, top, feature: :ground }
  path = RadioPath { length, frequency, allowances, obstacles: [obstacle] }
  expect textbook - 8.0 <= F64(path.clearance(antennas).spare) <= textbook + 0.0001
}
