import ./beam { Allowances, Antennas, RadioPath }

fn surveyed(at_m: Int, ground_m: Int, trees_m: Int = 0) -> Point {
  Point { at: at_m * 1000, ground: ground_m * 1000, top: (ground_m + trees_m) * 1000 }
}

fn outline(points: [Point]) -> Text {
  obstacles(points)
    .map(found => "{found.at / 1000}:{found.feature.name} {found.top / 1000}")
    .join(", ")
}

test "the ground runs straight between points, and a point above that line is a ridge" {
  expect outline([surveyed(0, 100), surveyed(20, 110), surveyed(45, 60), surveyed(50, 60)])
    == "0:ground 100, 10:ground 105, 20:ridge 110, 30:ground 90, 40:ground 70, 45:ground 60, 50:ground 60"
}

test "a canopy joins two points that have trees, but not a lone tree to its neighbours" {
  expect outline([surveyed(0, 100, 10), surveyed(20, 100, 20), surveyed(40, 100)])
    == "0:trees 110, 10:trees 115, 20:trees 120, 30:ground 100, 40:ground 100"
}

test "the earth's curve blocks a flat path that was only surveyed at its ends" {
  path = RadioPath {
    length: 20_000_000,
    frequency: 5_800_000,
    allowances: Allowances { k_thousandths: 1333, fresnel_percent: 60 },
    obstacles: obstacles([surveyed(0, 0), surveyed(20_000, 0)]),
  }

  // In the middle the earth rises 5.89 m, and the beam needs 9.65 m more.
  expect not path.is_clear(Antennas { near: 15_500, far: 15_500 })
  expect path.is_clear(Antennas { near: 15_600, far: 15_600 })
}
