// Whether a radio beam has enough clear space over the ground and trees between two sites.
//
// Lengths are whole millimetres, and each division rounds against the link, so that rounding never
// makes a blocked beam look clear.
part proofs/beam

const earth_radius_km = 6371
const light_speed_m_per_s = 299_792_458

// These ranges are far wider than anything on earth needs, and keep the arithmetic within an Int.
pub type Distance = Int where 0 <= it <= 1_000_000_000
pub type Elevation = Int where -100_000_000 <= it <= 100_000_000
pub type Kilohertz = Int where 30_000 <= it <= 300_000_000

pub data Allowances {
  // The air bends a beam as if the earth's radius were k times what it is.
  k_millionths: Int,
  // How much of the first Fresnel zone's radius has to be clear.
  fresnel_percent: Int,
} where 100_000 <= k_millionths <= 100_000_000, 60 <= fresnel_percent <= 100

pub type Feature = ground | ridge | trees

// The top of whatever stands at one place along a path.
pub data Obstacle { at: Distance, top: Elevation, feature: Feature, name: Text? = none }

// The elevations of the antennas at a path's start and end.
pub data Antennas { near: Elevation, far: Elevation }

pub data RadioPath {
  length: Distance,
  frequency: Kilohertz,
  allowances: Allowances,
  obstacles: List<Obstacle>,
} where length > 0, obstacles.size > 0, every obstacle in obstacles { obstacle.at <= length }

// The obstacle that the beam would meet first if it were lowered, and how far it could be lowered.
// That's negative if the beam is blocked.
pub data Clearance { obstacle: Obstacle, spare: Int }

// The textbook's rule for one place on a path, in micrometres that are rounded against the link.
// The claims measure the code against this, so it must share no helper or constant with the code.
pub spec fn RadioPath.has_room(self, antennas: Antennas, at: Int, top_um: Int) -> Bool {
  opaque

  after = @length - at
  beam_um = (1000 * (antennas.near * after + antennas.far * at)).floor_div(@length)
  bulge_um = (1000 * at * after).ceil_div(2 * @allowances.k_millionths * 6371)
  @holds_clear_space(at, beam_um - bulge_um - top_um)
}

// Both sides are squared, so that there's no root to round.
pub spec fn RadioPath.holds_clear_space(self, at: Int, gap_um: Int) -> Bool {
  thousandths = 10 * @allowances.fresnel_percent
  gap_um >= 0
    and gap_um * gap_um * @frequency * @length
      >= thousandths * thousandths * 299_792_458 * at * (@length - at)
}

// How far the earth rises above the chord between a path's ends: d1 d2 / 2kR.
fn earth_bulge(before: Distance, after: Distance, allowances: Allowances) -> Int {
  claim result >= 0
  claim result * 2 * allowances.k_millionths * 6371 >= before * after
  claim (result - 1) * 2 * allowances.k_millionths * 6371 < before * after

  (before * after).ceil_div(2 * allowances.k_millionths * earth_radius_km)
}

// The radius of the first Fresnel zone: the square root of wavelength × d1 d2 / (d1 + d2).
fn fresnel_radius(before: Distance, after: Distance, frequency: Kilohertz) -> Int {
  require before + after > 0
  claim result >= 0
  claim result * result * frequency * (before + after) >= 299_792_458 * before * after
  claim result == 0
    or (result - 1) * (result - 1) * frequency * (before + after) < 299_792_458 * before * after

  // The remainder is scaled separately, since the whole product wouldn't fit in an Int.
  (product, length) = (before * after, before + after)
  scaled = product / length * light_speed_m_per_s
    + (product % length * light_speed_m_per_s).ceil_div(length)
  prove (scaled - 1) * length < 299_792_458 * product <= scaled * length
  radius = ceil_sqrt(scaled.ceil_div(frequency))
  prove radius == 0 or (radius - 1) * (radius - 1) * frequency <= scaled - 1
  radius
}

fn ceil_sqrt(square: Int) -> Int {
  require square >= 0
  claim result >= 0 and result * result >= square
  claim result == 0 or (result - 1) * (result - 1) < square

  root = square.isqrt()
  if root * root == square { root } else { root + 1 }
}

// Whether the edge of the Fresnel zone, between two places, bows no more than 0.9 mm beyond the
// line that joins its radii there.
pub fn is_zone_straight(
  from: Distance,
  to: Distance,
  length: Distance,
  frequency: Kilohertz,
) -> Bool {
  require from < to <= length

  // Squared, the edge and that line are both parabolas. The line's is outside at each end, so it's
  // outside all the way if its middle control point is. These radii are in tenths of a millimetre.
  first = 10 * fresnel_radius(from, length - from, frequency) + 9
  last = 10 * fresnel_radius(to, length - to, frequency) + 9
  2 * i128(first) * last * frequency * length
    >= 100 * light_speed_m_per_s * i128(from * (length - to) + to * (length - from))
}

// The lowest elevation at which the beam's centre may pass over an obstacle.
fn RadioPath.lowest_beam(self, obstacle: Obstacle) -> Int {
  require obstacle.at <= @length
  claim result >= obstacle.top

  after = @length - obstacle.at
  clear_space = fresnel_radius(obstacle.at, after, @frequency) * @allowances.fresnel_percent
  obstacle.top + earth_bulge(obstacle.at, after, @allowances) + clear_space.ceil_div(100)
}

fn beam_elevation(antennas: Antennas, at: Distance, length: Distance) -> Int {
  require at <= length, length > 0

  (antennas.near * (length - at) + antennas.far * at).floor_div(length)
}

fn RadioPath.spare_over(self, obstacle: Obstacle, antennas: Antennas) -> Int {
  require obstacle.at <= @length

  beam_elevation(antennas, obstacle.at, @length) - @lowest_beam(obstacle)
}

pub fn RadioPath.is_clear(self, antennas: Antennas) -> Bool {
  // With no rounding, the line between the antennas passes each obstacle with room for both the
  // earth's bulge and the clear space.
  claim if result {
    every obstacle in @obstacles {
      after = @length - obstacle.at
      raised_top = obstacle.top + earth_bulge(obstacle.at, after, @allowances)
      radius = fresnel_radius(obstacle.at, after, @frequency)
      100 * (antennas.near * after + antennas.far * obstacle.at)
        >= @length * (100 * raised_top + @allowances.fresnel_percent * radius)
    }
  }

  // It's only called blocked if it has less than 3 mm to spare.
  claim if not result {
    any obstacle in @obstacles {
      not @has_room(antennas, obstacle.at, 1000 * (obstacle.top + 3))
    }
  } by {
    if @obstacles.first_where(each => @spare_over(each, antennas) < 0) is some(blocker) {
      spare_is_true(self, antennas, blocker, 3)
    }
  }

  @obstacles.all(obstacle => @spare_over(obstacle, antennas) >= 0)
}

pub fn RadioPath.clearance(self, antennas: Antennas) -> Clearance {
  claim @obstacles.has(result.obstacle) and result.spare == @spare_over(result.obstacle, antennas)
  claim every obstacle in @obstacles { result.spare <= @spare_over(obstacle, antennas) }
  claim (result.spare >= 0) == @is_clear(antennas)

  // Every obstacle could be taller by the spare height, but the one that governs not by 4 mm more.
  claim every obstacle in @obstacles {
    @has_room(antennas, obstacle.at, 1000 * (obstacle.top + result.spare))
  } by {
    spare_is_true(self, antennas, obstacle, result.spare)
  }

  claim not @has_room(
    antennas,
    result.obstacle.at,
    1000 * (result.obstacle.top + result.spare + 4),
  ) by {
    spare_is_true(self, antennas, result.obstacle, result.spare + 4)
  }

  tightest = @obstacles.min_by(obstacle => @spare_over(obstacle, antennas))
    else panic("a path has an obstacle")
  Clearance { obstacle: tightest, spare: @spare_over(tightest, antennas) }
}

// The clearance over the ridges and trees alone. If two have the same to spare, it's the earlier's.
pub fn RadioPath.ridge_or_tree_clearance(self, antennas: Antennas) -> Clearance? {
  claim (result is none) == every obstacle in @obstacles { obstacle.feature is :ground }

  // Every ridge and tree could be taller by the spare height, but this one not by 4 mm more.
  claim every obstacle in @obstacles {
    if result is some(found) and obstacle.feature is not :ground {
      @has_room(antennas, obstacle.at, 1000 * (obstacle.top + found.spare))
    }
  } by {
    if result is some(tightest) { spare_is_true(self, antennas, obstacle, tightest.spare) }
  }

  claim if result is some(found) {
    @obstacles.has(found.obstacle)
      and found.obstacle.feature is not :ground
      and not @has_room(antennas, found.obstacle.at, 1000 * (found.obstacle.top + found.spare + 4))
  }

  obstacles = @obstacles.filter(obstacle => obstacle.feature is not :ground)
  if obstacles.is_empty() { return none }
  RadioPath {
    length: @length,
    frequency: @frequency,
    allowances: @allowances,
    obstacles,
  }.clearance(antennas)
}

// The search relies on this: a link that the tallest masts can't clear is one that none can.
pub proof fn raising_never_blocks(path: RadioPath, low: Antennas, high: Antennas) {
  require low.near <= high.near, low.far <= high.far
  claim if path.is_clear(low) { path.is_clear(high) }

  prove every obstacle in path.obstacles {
    beam_elevation(low, obstacle.at, path.length) <= beam_elevation(high, obstacle.at, path.length)
  }
}
