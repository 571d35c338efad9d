part of problem

spec fn Problem.is_spur(self, spur: Int, feeder: Int) -> Bool {
  spur != @source and @has_only_neighbour(spur, feeder)
}

spec fn Problem.has_only_neighbour(self, spur: Int, feeder: Int) -> Bool {
  0 <= spur < @nodes.size
    and 0 <= feeder < @nodes.size
    and spur != feeder
    and @ranges[feeder].high > 0
    and every arc in @nodes[spur].arcs { arc.to == feeder or @ranges[arc.to].high == 0 }
}

spec fn Problem.can_pair(self, spur: Int, level: Int, feeder: Int, feeder_level: Int) -> Bool {
  level == 0 or any arc in @nodes[spur].arcs {
    arc.to == feeder and arc.needs.get(level) is some(need) and feeder_level >= max(need, 1)
  }
}

// Whether one of the pairings costs no more than any with the feeder at this level.
spec fn Problem.is_paired(
  self,
  pairings: [Pairing],
  spur: Int,
  feeder: Int,
  feeder_level: Int,
) -> Bool {
  every level in @ranges[spur].low..=@ranges[spur].high {
    if @can_pair(spur, level, feeder, feeder_level) {
      any pairing in pairings {
        pairing.feeder_level == feeder_level
          and pairing.cost <= @nodes[feeder].costs[feeder_level] + @nodes[spur].costs[level]
      }
    }
  }
}

proof fn spur_is_covered(problem: Problem, offshoot: Offshoot, pairings: [Pairing]) {
  require offshoot.sites.size == 1, problem.is_spur(offshoot.sites[0], offshoot.feeder)
  require every level in 0..problem.nodes[offshoot.feeder].costs.size {
    problem.is_paired(pairings, offshoot.sites[0], offshoot.feeder, level)
  }

  claim problem.is_covered_by(offshoot, pairings)
}

proof fn limit_loses_nothing(before: Problem, after: Problem, spur: Int, feeder: Int) {
  require before.is_spur(spur, feeder), before.ranges[spur].low > 0
  require identical(after.nodes, before.nodes), after.ranges == before.ranges
  require after.source == before.source
  require every site, limit in after.max_hops {
    limit == before.max_hops[site]
      or (site == feeder
        and before.max_hops[spur] is some(own)
        and limit is some(passed)
        and passed == own - 1)
  }

  claim after.is_no_dearer_than(before)
}

spec fn Problem.has_moved_source(self, before: Problem) -> Bool {
  before.has_only_neighbour(before.source, @source)
    and identical(@nodes, before.nodes)
    and @max_hops[before.source] is none
    and every site, range in before.ranges {
      @ranges[site].high == range.high
        and @ranges[site].low == (if site == @source { max(range.low, 1) } else { range.low })
        and if @max_hops[site] is some(limit) {
          before.max_hops[site] is some(was) and limit == was - 1
        } else {
          true
        }
    }
}

// The same masts, with the old source fed from the new one.
spec fn Rival.fed_from(self, source: Int, old_source: Int) -> Rival {
  Rival {
    levels: @levels,
    depths: range_list(0, @depths.size).map(site => {
      if site == old_source { @depths.get(source) else 0 } else { @depths[site] - 1 }
    }),
  }
}

proof fn moving_loses_nothing(before: Problem, after: Problem) {
  require after.has_moved_source(before), before.has_site_to_connect()
  claim after.is_no_dearer_than(before)

  prove every rival: Rival {
    if before.admits(rival, before.ranges) {
      after.admits(rival.fed_from(after.source, before.source), after.ranges)
        and after.total(rival.levels) == before.total(rival.levels)
    }
  } by {
    routes_start_further_on(before, after, rival)
  }
}

proof fn routes_start_further_on(before: Problem, after: Problem, rival: Rival) {
  require after.has_moved_source(before), before.has_site_to_connect()
  require before.admits(rival, before.ranges)
  claim after.admits(rival.fed_from(after.source, before.source), after.ranges)

  prove every site, level in rival.levels {
    if site != before.source and level > 0 {
      any arc in before.nodes[after.source].arcs {
        arc.to == before.source and rival.is_fed_by(after.source, arc)
      } and rival.levels[after.source] > 0
    }
  } by {
    route_starts_at_neighbour(before, after.source, rival, site)
  }
}

proof fn route_starts_at_neighbour(problem: Problem, next: Int, rival: Rival, site: Int) {
  require problem.has_only_neighbour(problem.source, next), problem.admits(rival, problem.ranges)
  require 0 <= site < rival.levels.size, site != problem.source, rival.levels[site] > 0
  decreases max(rival.depths.get(site) else 0, 0)
  claim rival.levels[next] > 0 and any arc in problem.nodes[next].arcs {
    arc.to == problem.source and rival.is_fed_by(next, arc)
  }

  feed = problem.nodes[site].arcs.first_where(arc => rival.is_fed_by(site, arc)) else return
  if feed.to != problem.source { route_starts_at_neighbour(problem, next, rival, feed.to) }
}
