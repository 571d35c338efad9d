part of beam

proof fn spare_is_true(path: RadioPath, antennas: Antennas, obstacle: Obstacle, growth: Int) {
  require obstacle.at <= path.length
  claim if growth <= path.spare_over(obstacle, antennas) {
    path.has_room(antennas, obstacle.at, 1000 * (obstacle.top + growth))
  }

  claim if growth >= path.spare_over(obstacle, antennas) + 4 {
    not path.has_room(antennas, obstacle.at, 1000 * (obstacle.top + growth))
  }

  (at, after) = (obstacle.at, path.length - obstacle.at)
  beam = beam_elevation(antennas, at, path.length)
  beam_um = (1000 * (antennas.near * after + antennas.far * at)).floor_div(path.length)
  prove 1000 * beam <= beam_um < 1000 * (beam + 1)
  bulge = earth_bulge(at, after, path.allowances)
  bulge_um = (1000 * at * after).ceil_div(2 * path.allowances.k_thousandths * 6_371_000)
  prove 1000 * (bulge - 1) < bulge_um <= 1000 * bulge
  radius = fresnel_radius(at, after, path.frequency)
  gap_um = beam_um - bulge_um - 1000 * (obstacle.top + growth)
  wide_gap_holds(path, at, gap_um, radius)
  narrow_gap_fails(path, at, gap_um, radius - 1)
}

proof fn wide_gap_holds(path: RadioPath, at: Int, gap_um: Int, radius: Int) {
  require radius >= 0
  require radius * radius * path.frequency * path.length >= 299_792_458 * at * (path.length - at)
  claim if gap_um >= 10 * path.allowances.fresnel_percent * radius {
    path.holds_clear_space(at, gap_um)
  }

  share = 10 * path.allowances.fresnel_percent
  if gap_um >= share * radius {
    product_grows(share * radius, share * radius, gap_um, gap_um)
    mul_monotonic(share * radius * share * radius, gap_um * gap_um, path.frequency * path.length)
    mul_monotonic(
      299_792_458 * at * (path.length - at),
      radius * radius * path.frequency * path.length,
      share * share,
    )
  }
}

proof fn narrow_gap_fails(path: RadioPath, at: Int, gap_um: Int, radius: Int) {
  require radius < 0
    or radius * radius * path.frequency * path.length < 299_792_458 * at * (path.length - at)
  claim if gap_um <= 10 * path.allowances.fresnel_percent * radius {
    not path.holds_clear_space(at, gap_um)
  }

  share = 10 * path.allowances.fresnel_percent
  if 0 <= gap_um <= share * radius {
    product_grows(gap_um, gap_um, share * radius, share * radius)
    mul_monotonic(gap_um * gap_um, share * radius * share * radius, path.frequency * path.length)
    scaling_keeps_order(
      radius * radius * path.frequency * path.length,
      299_792_458 * at * (path.length - at),
      share * share,
    )
  }
}
