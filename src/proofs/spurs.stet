part of problem

// Any cost that no plan for this problem can beat, none for the other can beat either.
pub spec fn Problem.is_no_dearer_than(self, other: Problem) -> Bool {
  every cost: Cost {
    if @costs_at_least(cost) { other.costs_at_least(cost) }
  }
}

spec fn Problem.is_spur(self, spur: Int, feeder: Int) -> Bool {
  spur != @source and @has_only_neighbour(spur, feeder)
}

spec fn Problem.has_only_neighbour(self, spur: Int, feeder: Int) -> Bool {
  0 <= spur < @nodes.size
    and 0 <= feeder < @nodes.size
    and spur != feeder
    and @ranges[feeder].high > 0
    and every arc in @nodes[spur].arcs { arc.to == feeder or @ranges[arc.to].high == 0 }
}

spec fn Problem.can_pair(self, spur: Int, level: Int, feeder: Int, feeder_level: Int) -> Bool {
  level == 0 or any arc in @nodes[spur].arcs {
    arc.to == feeder and arc.needs.get(level) is some(need) and feeder_level >= max(need, 1)
  }
}

// Whether one of the pairings costs no more than any with the feeder at this level.
spec fn Problem.is_paired(
  self,
  pairings: [Pairing],
  spur: Int,
  feeder: Int,
  feeder_level: Int,
) -> Bool {
  every level in @ranges[spur].low..=@ranges[spur].high {
    if @can_pair(spur, level, feeder, feeder_level) {
      any pairing in pairings {
        pairing.feeder_level == feeder_level
          and pairing.cost <= @nodes[feeder].costs[feeder_level] + @nodes[spur].costs[level]
      }
    }
  }
}

spec fn is_cheapest_from(best: Pairing, pairings: [Pairing], level: Int) -> Bool {
  pairings.has(best)
    and best.feeder_level >= level
    and every pairing in pairings { pairing.feeder_level < level or best.cost <= pairing.cost }
}

spec fn Problem.has_folded(self, before: Problem, spur: Int, feeder: Int) -> Bool {
  @source == before.source
    and @nodes.size == before.nodes.size
    and (every site, node in before.nodes {
      @nodes[site].arcs == node.arcs
        and (site == feeder or @max_hops[site] == before.max_hops[site])
        and (site == spur
          or site == feeder
          or (@nodes[site].costs == node.costs and @ranges[site] == before.ranges[site]))
    })
    and (@max_hops[feeder] == before.max_hops[feeder]
      or (before.ranges[spur].low > 0
        and before.max_hops[spur] is some(limit)
        and @max_hops[feeder] is some(folded)
        and folded == limit - 1))
    and @ranges[spur].low == 0
    and @nodes[spur].costs[0] == 0
    and @ranges[feeder].high == before.ranges[feeder].high
    and @ranges[feeder].low <= max(before.ranges[feeder].low, min(before.ranges[spur].low, 1))
    and every feeder_level in 0..=@ranges[feeder].high {
      every level in before.ranges[spur].low..=before.ranges[spur].high {
        if before.can_pair(spur, level, feeder, feeder_level) {
          @nodes[feeder].costs[feeder_level]
            <= before.nodes[feeder].costs[feeder_level] + before.nodes[spur].costs[level]
        }
      }
    }
}

spec fn Rival.without(self, site: Int) -> Rival {
  Rival {
    levels: range_list(0, @levels.size).map(each => if each == site { 0 } else { @levels[each] }),
    depths: @depths,
  }
}

proof fn folding_loses_nothing(before: Problem, after: Problem, spur: Int, feeder: Int) {
  require before.is_spur(spur, feeder), after.has_folded(before, spur, feeder)
  claim after.is_no_dearer_than(before)

  prove every rival: Rival {
    if before.admits(rival, before.ranges) {
      after.admits(rival.without(spur), after.ranges)
        and after.total(rival.without(spur).levels) <= before.total(rival.levels)
    }
  } by {
    routes_avoid_spur(before, after, spur, feeder, rival)
    folding_adds_no_cost(before, after, spur, feeder, rival)
  }
}

proof fn routes_avoid_spur(before: Problem, after: Problem, spur: Int, feeder: Int, rival: Rival) {
  require before.is_spur(spur, feeder), after.has_folded(before, spur, feeder)
  require before.admits(rival, before.ranges)
  claim after.admits(rival.without(spur), after.ranges)
}

proof fn folding_adds_no_cost(
  before: Problem,
  after: Problem,
  spur: Int,
  feeder: Int,
  rival: Rival,
) {
  require before.is_spur(spur, feeder), after.has_folded(before, spur, feeder)
  require before.admits(rival, before.ranges)
  claim after.total(rival.without(spur).levels) <= before.total(rival.levels)

  sums_differ_at_two(
    rival.levels.size,
    spur,
    feeder,
    site => after.cost_at(rival.without(spur).levels, site),
    site => before.cost_at(rival.levels, site),
  )
}

proof fn sums_differ_at_two(
  count: Int,
  first: Int,
  second: Int,
  left: fn(Int) -> Int,
  right: fn(Int) -> Int,
) {
  require count >= 0, first >= 0, second >= 0, first != second
  require every index in 0..count {
    index == first or index == second or left(index) == right(index)
  }

  claim range_list(0, count).sum(left) - range_list(0, count).sum(right)
    == (if first < count { left(first) - right(first) } else { 0 })
      + (if second < count { left(second) - right(second) } else { 0 })

  if count > 0 { sums_differ_at_two(count - 1, first, second, left, right) }
}

spec fn Problem.has_moved_source(self, before: Problem) -> Bool {
  before.has_only_neighbour(before.source, @source)
    and identical(@nodes, before.nodes)
    and @max_hops[before.source] is none
    and every site, range in before.ranges {
      @ranges[site].high == range.high
        and @ranges[site].low == (if site == @source { max(range.low, 1) } else { range.low })
        and if @max_hops[site] is some(limit) {
          before.max_hops[site] is some(was) and limit == was - 1
        } else {
          true
        }
    }
}

// The same masts, with the old source fed from the new one.
spec fn Rival.fed_from(self, source: Int, old_source: Int) -> Rival {
  Rival {
    levels: @levels,
    depths: range_list(0, @depths.size).map(site => {
      if site == old_source { @depths.get(source) else 0 } else { @depths[site] - 1 }
    }),
  }
}

proof fn moving_loses_nothing(before: Problem, after: Problem) {
  require after.has_moved_source(before), before.has_site_to_connect()
  claim after.is_no_dearer_than(before)

  prove every rival: Rival {
    if before.admits(rival, before.ranges) {
      after.admits(rival.fed_from(after.source, before.source), after.ranges)
        and after.total(rival.levels) == before.total(rival.levels)
    }
  } by {
    routes_start_further_on(before, after, rival)
  }
}

proof fn routes_start_further_on(before: Problem, after: Problem, rival: Rival) {
  require after.has_moved_source(before), before.has_site_to_connect()
  require before.admits(rival, before.ranges)
  claim after.admits(rival.fed_from(after.source, before.source), after.ranges)

  prove every site, level in rival.levels {
    if site != before.source and level > 0 {
      any arc in before.nodes[after.source].arcs {
        arc.to == before.source and rival.is_fed_by(after.source, arc)
      } and rival.levels[after.source] > 0
    }
  } by {
    route_starts_at_neighbour(before, after.source, rival, site)
  }
}

proof fn route_starts_at_neighbour(problem: Problem, next: Int, rival: Rival, site: Int) {
  require problem.has_only_neighbour(problem.source, next), problem.admits(rival, problem.ranges)
  require 0 <= site < rival.levels.size, site != problem.source, rival.levels[site] > 0
  decreases max(rival.depths.get(site) else 0, 0)
  claim rival.levels[next] > 0 and any arc in problem.nodes[next].arcs {
    arc.to == problem.source and rival.is_fed_by(next, arc)
  }

  feed = problem.nodes[site].arcs.first_where(arc => rival.is_fed_by(site, arc)) else return
  if feed.to != problem.source { route_starts_at_neighbour(problem, next, rival, feed.to) }
}
