part of beam

proof fn spare_is_true(path: RadioPath, antennas: Antennas, obstacle: Obstacle, growth: Int) {
  require obstacle.at <= path.length
  claim if growth <= path.spare_over(obstacle, antennas) {
    path.has_room(antennas, obstacle.at, 1000 * (obstacle.top + growth))
  }

  claim if growth >= path.spare_over(obstacle, antennas) + 4 {
    not path.has_room(antennas, obstacle.at, 1000 * (obstacle.top + growth))
  }

  (at, after) = (obstacle.at, path.length - obstacle.at)
  beam = beam_elevation(antennas, at, path.length)
  beam_um = (1000 * (antennas.near * after + antennas.far * at)).floor_div(path.length)
  prove 1000 * beam <= beam_um < 1000 * (beam + 1)
  bulge = earth_bulge(at, after, path.allowances)
  bulge_um = (1000 * at * after).ceil_div(2 * path.allowances.k_millionths * 6371)
  prove 1000 * (bulge - 1) < bulge_um <= 1000 * bulge
  radius = fresnel_radius(at, after, path.frequency)
  gap_um = beam_um - bulge_um - 1000 * (obstacle.top + growth)
  wide_gap_holds(path, at, gap_um, radius)
  narrow_gap_fails(path, at, gap_um, radius - 1)
}

proof fn wide_gap_holds(path: RadioPath, at: Int, gap_um: Int, radius: Int) {
  require radius >= 0
  require radius * radius * path.frequency * path.length >= 299_792_458 * at * (path.length - at)
  claim if gap_um >= 10 * path.allowances.fresnel_percent * radius {
    path.holds_clear_space(at, gap_um)
  }

  share = 10 * path.allowances.fresnel_percent
  if gap_um >= share * radius {
    mul_monotonic(share * radius * share * radius, gap_um * gap_um, path.frequency * path.length)
  }
}

proof fn narrow_gap_fails(path: RadioPath, at: Int, gap_um: Int, radius: Int) {
  require radius < 0
    or radius * radius * path.frequency * path.length < 299_792_458 * at * (path.length - at)
  claim if gap_um <= 10 * path.allowances.fresnel_percent * radius {
    not path.holds_clear_space(at, gap_um)
  }

  share = 10 * path.allowances.fresnel_percent
  if 0 <= gap_um <= share * radius {
    mul_monotonic(gap_um * gap_um, share * radius * share * radius, path.frequency * path.length)
  }
}

pub proof fn lower_leaves_room(
  path: RadioPath,
  antennas: Antennas,
  at: Int,
  low_um: Int,
  high_um: Int,
) {
  claim if low_um <= high_um and path.has_room(antennas, at, high_um) {
    path.has_room(antennas, at, low_um)
  }

  after = path.length - at
  beam_um = (1000 * (antennas.near * after + antennas.far * at)).floor_div(path.length)
  bulge_um = (1000 * at * after).ceil_div(2 * path.allowances.k_millionths * 6371)
  (narrow, wide) = (beam_um - bulge_um - high_um, beam_um - bulge_um - low_um)
  if 0 <= narrow <= wide { product_grows(narrow, narrow, wide, wide) }
}

// Between two obstacles that are close enough, a beam has room over whatever is a millimetre below
// the line that joins them. The zone's bow takes 900 µm of that, and the earth's takes 80.
pub proof fn has_room_between(
  path: RadioPath,
  antennas: Antennas,
  first: Obstacle,
  last: Obstacle,
  at: Int,
  top_um: Int,
) {
  require path.obstacles.has(first), path.obstacles.has(last)
  require first.at < at < last.at <= first.at + 20_000
  require is_zone_straight(first.at, last.at, path.length, path.frequency)
  require (top_um + 999) * (last.at - first.at)
    <= 1000 * (first.top * (last.at - at) + last.top * (at - first.at))
  claim path.has_room(antennas, at, top_um + 1000 * path.clearance(antennas).spare)

  spare = path.clearance(antennas).spare
  leaves_clear_space(path, antennas, first, spare)
  leaves_clear_space(path, antennas, last, spare)
  (from, to, length) = (first.at, last.at, path.length)
  first_beam = beam_elevation(antennas, from, length)
  last_beam = beam_elevation(antennas, to, length)
  first_bulge = earth_bulge(from, length - from, path.allowances)
  last_bulge = earth_bulge(to, length - to, path.allowances)
  first_radius = fresnel_radius(from, length - from, path.frequency)
  last_radius = fresnel_radius(to, length - to, path.frequency)
  percent = path.allowances.fresnel_percent
  diameter = 2 * path.allowances.k_millionths * 6371
  beam_um = (1000 * (antennas.near * (length - at) + antennas.far * at)).floor_div(length)
  bulge_um = (1000 * at * (length - at)).ceil_div(diameter)
  gap_um = beam_um - bulge_um - top_um - 1000 * spare
  place = Between { from, at, to }

  beam_is_straight(place, length, antennas.near, antennas.far, first_beam, last_beam, beam_um)
  earth_bows_little(place, length, diameter, first_bulge, last_bulge, bulge_um)
  first_gap = 1000 * (first_beam - first_bulge - first.top - spare) + 900
  last_gap = 1000 * (last_beam - last_bulge - last.top - spare) + 900
  prove gap_um * (to - from) >= place.blend(first_gap, last_gap)
  mul_monotonic(percent * (10 * first_radius + 9), first_gap, to - at)
  mul_monotonic(percent * (10 * last_radius + 9), last_gap, at - from)
  straight_zone_fits(path, place, first_radius, last_radius, gap_um)
}

proof fn leaves_clear_space(path: RadioPath, antennas: Antennas, obstacle: Obstacle, spare: Int) {
  require obstacle.at <= path.length, spare <= path.spare_over(obstacle, antennas)
  claim 100 * (
    beam_elevation(antennas, obstacle.at, path.length)
      - earth_bulge(obstacle.at, path.length - obstacle.at, path.allowances) - obstacle.top - spare
  )
    >= path.allowances.fresnel_percent
      * fresnel_radius(obstacle.at, path.length - obstacle.at, path.frequency)
}

spec data Between { from: Int, at: Int, to: Int }

spec fn Between.is_within(self, length: Int) -> Bool { 0 <= @from < @at < @to <= length }

// The line through two values at the ends, at this place, times the distance between the ends.
spec fn Between.blend(self, first: Int, last: Int) -> Int {
  first * (@to - @at) + last * (@at - @from)
}

proof fn beam_is_straight(
  place: Between,
  length: Int,
  near: Int,
  far: Int,
  first: Int,
  last: Int,
  beam_um: Int,
) {
  require place.is_within(length)
  require first * length <= near * (length - place.from) + far * place.from
  require last * length <= near * (length - place.to) + far * place.to
  require (beam_um + 1) * length > 1000 * (near * (length - place.at) + far * place.at)
  claim (beam_um + 1) * (place.to - place.from) >= 1000 * place.blend(first, last)

  Between { from, at, to } = place
  mul_monotonic(first * length, near * (length - from) + far * from, to - at)
}

proof fn earth_bows_little(
  place: Between,
  length: Int,
  diameter: Int,
  first: Int,
  last: Int,
  bulge_um: Int,
) {
  require place.is_within(length), place.to - place.from <= 20_000, diameter >= 200 * 6_371_000
  require first * diameter >= place.from * (length - place.from)
  require last * diameter >= place.to * (length - place.to)
  require (bulge_um - 1) * diameter < 1000 * place.at * (length - place.at)
  claim (bulge_um - 80) * (place.to - place.from) <= 1000 * place.blend(first, last)

  Between { from, at, to } = place
  mul_monotonic(1000 * (to - at) * (at - from), 79 * diameter, to - from)
  mul_monotonic(from * (length - from), first * diameter, to - at)
  mul_monotonic(to * (length - to), last * diameter, at - from)
  scaling_keeps_order((bulge_um - 80) * (to - from), 1000 * place.blend(first, last), diameter)
}

// `first` and `last` are in tenths of a millimetre, and `scale` is the frequency times the length.
proof fn line_is_outside_zone(place: Between, length: Int, scale: Int, first: Int, last: Int) {
  require place.is_within(length)
  require first * first * scale >= 100 * 299_792_458 * place.from * (length - place.from)
  require last * last * scale >= 100 * 299_792_458 * place.to * (length - place.to)
  require 2 * first * last * scale
    >= 100 * 299_792_458 * (place.from * (length - place.to) + place.to * (length - place.from))
  claim place.blend(first, last) * place.blend(first, last) * scale
    >= 100 * 299_792_458 * place.at * (length - place.at) * (place.to - place.from)
      * (place.to - place.from)

  Between { from, at, to } = place
  light = 100 * 299_792_458
  mul_monotonic(light * from * (length - from), first * first * scale, (to - at) * (to - at))
  mul_monotonic(light * to * (length - to), last * last * scale, (at - from) * (at - from))
  mul_monotonic(
    light * (from * (length - to) + to * (length - from)),
    2 * first * last * scale,
    (to - at) * (at - from),
  )
}

proof fn straight_zone_fits(
  path: RadioPath,
  place: Between,
  first_radius: Int,
  last_radius: Int,
  gap_um: Int,
) {
  require place.is_within(path.length), first_radius >= 0, last_radius >= 0
  require first_radius * first_radius * path.frequency * path.length
    >= 299_792_458 * place.from * (path.length - place.from)
  require last_radius * last_radius * path.frequency * path.length
    >= 299_792_458 * place.to * (path.length - place.to)
  require 2 * (10 * first_radius + 9) * (10 * last_radius + 9) * path.frequency * path.length
    >= 100 * 299_792_458
      * (place.from * (path.length - place.to) + place.to * (path.length - place.from))
  require gap_um * (place.to - place.from)
    >= path.allowances.fresnel_percent * place.blend(10 * first_radius + 9, 10 * last_radius + 9)
  claim path.holds_clear_space(place.at, gap_um)

  (scale, span) = (path.frequency * path.length, place.to - place.from)
  (first, last) = (10 * first_radius + 9, 10 * last_radius + 9)
  (percent, line) = (path.allowances.fresnel_percent, place.blend(first, last))
  line_is_outside_zone(place, path.length, scale, first, last)
  span_cancels(
    gap_um,
    span,
    percent,
    line,
    scale,
    100 * 299_792_458 * place.at * (path.length - place.at),
  )
}

proof fn span_cancels(gap: Int, span: Int, percent: Int, line: Int, scale: Int, zone: Int) {
  require span > 0, percent >= 0, line >= 0, scale >= 0
  require gap * span >= percent * line, line * line * scale >= zone * span * span
  claim gap >= 0 and gap * gap * scale >= percent * percent * zone
}
