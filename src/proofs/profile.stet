part of profile

spec fn is_on_surface(obstacle: Obstacle, start: Point, end: Point) -> Bool {
  start.at <= obstacle.at <= end.at
    and 1000 * (obstacle.top - 2) <= surface_um(start, end, obstacle.at)
}

spec fn is_surveyed(obstacle: Obstacle, points: [Point]) -> Bool {
  any index in 1..points.size { is_on_surface(obstacle, points[index - 1], points[index]) }
}

spec fn is_checked(obstacles: [Obstacle], at: Int, top_um: Int) -> Bool {
  any obstacle in obstacles { obstacle.at == at and 1000 * (obstacle.top - 1) >= top_um }
}

spec fn is_stop(obstacles: [Obstacle], start: Point, end: Point, at: Int) -> Bool {
  at == start.at or at == end.at or is_checked(obstacles, at, surface_um(start, end, at))
}

spec fn is_safe_step(from: Int, to: Int, length: Distance, frequency: Kilohertz) -> Bool {
  opaque

  0 <= from < to <= length
    and to - from <= 20_000
    and (to == from + 1 or beam.is_zone_straight(from, to, length, frequency))
}

// Whether the place is on a safe step from one stop to another.
spec fn is_covered(
  obstacles: [Obstacle],
  start: Point,
  end: Point,
  at: Int,
  length: Distance,
  frequency: Kilohertz,
) -> Bool {
  any from in start.at..=at {
    any to in at + 1..=end.at {
      is_safe_step(from, to, length, frequency)
        and is_stop(obstacles, start, end, from)
        and is_stop(obstacles, start, end, to)
    }
  }
}

spec fn is_stretch_covered(
  obstacles: [Obstacle],
  start: Point,
  end: Point,
  length: Distance,
  frequency: Kilohertz,
) -> Bool {
  is_checked(obstacles, start.at, 1000 * start.top)
    and is_checked(obstacles, end.at, 1000 * end.top)
    and every at in start.at..end.at { is_covered(obstacles, start, end, at, length, frequency) }
}

proof fn rounds_up_surface(start: Point, end: Point, at: Int, top: Int) {
  require start.at < at < end.at
  require (top - 1) * (end.at - start.at)
    < weighted_ends(start, end, at)
    <= top * (end.at - start.at)
  claim 1000 * (top - 1) <= surface_um(start, end, at) <= 1000 * top
}

proof fn more_obstacles_cover(
  fewer: [Obstacle],
  more: [Obstacle],
  start: Point,
  end: Point,
  length: Distance,
  frequency: Kilohertz,
) {
  require every obstacle in fewer { more.has(obstacle) }
  claim every at in start.at..=end.at {
    if is_stop(fewer, start, end, at) { is_stop(more, start, end, at) }
  }

  claim every at in start.at..end.at {
    if is_covered(fewer, start, end, at, length, frequency) {
      is_covered(more, start, end, at, length, frequency)
    }
  }
}

proof fn nothing_is_missed(points: [Point], path: RadioPath, antennas: Antennas) {
  require every index in 1..points.size {
    is_stretch_covered(
      path.obstacles,
      points[index - 1],
      points[index],
      path.length,
      path.frequency,
    )
  }

  claim every at in 0..=path.length {
    has_room_over(points, path, antennas, at, path.clearance(antennas).spare)
  }

  spare = path.clearance(antennas).spare
  prove every at in 0..=path.length {
    every index in 1..points.size {
      if points[index - 1].at <= at <= points[index].at {
        path.has_room(antennas, at, surface_um(points[index - 1], points[index], at) + 1000 * spare)
      }
    }
  } by {
    covered_place_has_room(path, antennas, points[index - 1], points[index], at)
  }
}

proof fn nothing_is_made_up(points: [Point], path: RadioPath, antennas: Antennas) {
  require every obstacle in path.obstacles { is_surveyed(obstacle, points) }
  claim not has_room_over(
    points,
    path,
    antennas,
    path.clearance(antennas).obstacle.at,
    path.clearance(antennas).spare + 6,
  )

  beam.Clearance { obstacle, spare } = path.clearance(antennas)
  prove every index in 1..points.size {
    top_um = surface_um(points[index - 1], points[index], obstacle.at)
    if is_on_surface(obstacle, points[index - 1], points[index]) {
      not path.has_room(antennas, obstacle.at, top_um + 1000 * (spare + 6))
    }
  } by {
    high_um = surface_um(points[index - 1], points[index], obstacle.at) + 1000 * (spare + 6)
    beam.lower_leaves_room(path, antennas, obstacle.at, 1000 * (obstacle.top + spare + 4), high_um)
  }
}

proof fn covered_place_has_room(
  path: RadioPath,
  antennas: Antennas,
  start: Point,
  end: Point,
  at: Int,
) {
  require start.at <= at <= end.at
  require is_stretch_covered(path.obstacles, start, end, path.length, path.frequency)
  claim path.has_room(
    antennas,
    at,
    surface_um(start, end, at) + 1000 * path.clearance(antennas).spare,
  )

  top_um = surface_um(start, end, at)
  spare = path.clearance(antennas).spare
  if is_checked(path.obstacles, at, top_um) {
    obstacle = checker(path.obstacles, at, top_um)
    beam.lower_leaves_room(path, antennas, at, top_um + 1000 * spare, 1000 * (obstacle.top + spare))
  } else {
    prove not is_stop(path.obstacles, start, end, at)
    prove is_covered(path.obstacles, start, end, at, path.length, path.frequency)
    prove every from in start.at..at {
      every to in at + 1..=end.at {
        if is_safe_step(from, to, path.length, path.frequency)
            and is_stop(path.obstacles, start, end, from)
            and is_stop(path.obstacles, start, end, to) {
          path.has_room(antennas, at, top_um + 1000 * spare)
        }
      }
    } by {
      first = checker(path.obstacles, from, surface_um(start, end, from))
      last = checker(path.obstacles, to, surface_um(start, end, to))
      surface_is_straight(start, end, first, last, at)
      beam.has_room_between(path, antennas, first, last, at, top_um)
    }
  }
}

spec fn checker(obstacles: [Obstacle], at: Int, top_um: Int) -> Obstacle {
  require is_checked(obstacles, at, top_um)
  claim obstacles.has(result) and result.at == at and 1000 * (result.top - 1) >= top_um

  obstacles[obstacles.find_where(each => each.at == at and 1000 * (each.top - 1) >= top_um) else 0]
}

proof fn surface_is_straight(start: Point, end: Point, first: Obstacle, last: Obstacle, at: Int) {
  require start.at <= first.at < at < last.at <= end.at
  require 1000 * (first.top - 1) >= surface_um(start, end, first.at)
  require 1000 * (last.top - 1) >= surface_um(start, end, last.at)
  claim (surface_um(start, end, at) + 999) * (last.at - first.at)
    <= 1000 * (first.top * (last.at - at) + last.top * (at - first.at))

  (gap, top_um) = (end.at - start.at, surface_um(start, end, at))
  is_above_line(start, end, first.at, first.top - 1)
  is_above_line(start, end, last.at, last.top - 1)
  mul_monotonic(weighted_ends(start, end, first.at), (first.top - 1) * gap, last.at - at)
  mul_monotonic(weighted_ends(start, end, last.at), (last.top - 1) * gap, at - first.at)
  mul_monotonic((top_um - 1) * gap, 1000 * weighted_ends(start, end, at), last.at - first.at)
  line_is_straight(start, end, first.at, at, last.at)
}

proof fn line_is_straight(start: Point, end: Point, from: Int, at: Int, to: Int) {
  claim weighted_ends(start, end, at) * (to - from)
    == weighted_ends(start, end, from) * (to - at) + weighted_ends(start, end, to) * (at - from)
}

proof fn is_above_line(start: Point, end: Point, at: Int, top: Int) {
  require start.at <= at <= end.at, 1000 * top >= surface_um(start, end, at)
  claim weighted_ends(start, end, at) <= top * (end.at - start.at)
}

proof fn ends_are_cleared(points: [Point], path: RadioPath, antennas: Antennas) {
  require points.size >= 2, points[0].at == 0, path.length == points[points.size - 1].at
  require every index in 1..points.size {
    is_stretch_covered(
      path.obstacles,
      points[index - 1],
      points[index],
      path.length,
      path.frequency,
    )
  }

  claim if path.is_clear(antennas) {
    antennas.near > points[0].top and antennas.far > points[points.size - 1].top
  }

  prove is_checked(path.obstacles, 0, 1000 * points[0].top)
  prove is_checked(path.obstacles, path.length, 1000 * points[points.size - 1].top)
}
