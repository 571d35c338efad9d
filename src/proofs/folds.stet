part of problem

// Any cost that no plan for this problem can beat, none for the other can beat either.
pub spec fn Problem.is_no_dearer_than(self, other: Problem) -> Bool {
  every cost: Cost {
    if @costs_at_least(cost) { other.costs_at_least(cost) }
  }
}

spec fn is_among(sites: [Size], site: Int) -> Bool {
  any each in sites { each == site }
}

pub spec fn Problem.cost_of_sites(self, levels: [Int], sites: [Size]) -> Int {
  sites.sum(site => @cost_at(levels, site))
}

// Whether the pairing has the plan's level at the feeder, and costs no more than the plan does
// there and in the offshoot.
pub spec fn Problem.matches(self, offshoot: Offshoot, pairing: Pairing, rival: Rival) -> Bool {
  rival.levels.get(offshoot.feeder) == pairing.feeder_level
    and pairing.cost
      <= @cost_at(rival.levels, offshoot.feeder) + @cost_of_sites(rival.levels, offshoot.sites)
}

pub spec fn Problem.is_covered_by(self, offshoot: Offshoot, pairings: [Pairing]) -> Bool {
  every rival: Rival {
    if @admits(rival, @ranges) {
      any pairing in pairings { @matches(offshoot, pairing, rival) }
    }
  }
}

spec fn is_cheapest_from(best: Pairing, pairings: [Pairing], level: Int) -> Bool {
  pairings.has(best)
    and best.feeder_level >= level
    and every pairing in pairings { pairing.feeder_level < level or best.cost <= pairing.cost }
}

spec fn Problem.has_closed(self, before: Problem, sites: [Size]) -> Bool {
  @source == before.source
    and @max_hops == before.max_hops
    and @nodes.size == before.nodes.size
    and every site, node in before.nodes {
      @nodes[site].arcs == node.arcs
        and if is_among(sites, site) {
          @ranges[site].low == 0 and @nodes[site].costs[0] == 0
        } else {
          @nodes[site].costs == node.costs and @ranges[site] == before.ranges[site]
        }
    }
}

spec fn Problem.has_folded(self, before: Problem, offshoot: Offshoot, pairings: [Pairing]) -> Bool {
  Offshoot { feeder, sites } = offshoot
  @source == before.source
    and @max_hops == before.max_hops
    and feeder < @nodes.size == before.nodes.size
    and (every site, node in before.nodes {
      @nodes[site].arcs == node.arcs
        and if is_among(sites, site) {
          @ranges[site].low == 0 and @nodes[site].costs[0] == 0
        } else {
          site == feeder
            or (@nodes[site].costs == node.costs and @ranges[site] == before.ranges[site])
        }
    })
    and @ranges[feeder].high == before.ranges[feeder].high
    and (@ranges[feeder].low == before.ranges[feeder].low
      or (@ranges[feeder].low == 1
        and any site in sites { before.ranges.get(site) is some(range) and range.low > 0 }))
    and every level, cost in @nodes[feeder].costs {
      every pairing in pairings { pairing.feeder_level != level or cost <= pairing.cost }
    }
}

spec fn Rival.without(self, sites: [Size]) -> Rival {
  Rival {
    levels: range_list(0, @levels.size)
      .map(site => if is_among(sites, site) { 0 } else { @levels[site] }),
    depths: @depths,
  }
}

proof fn folding_loses_nothing(
  before: Problem,
  after: Problem,
  offshoot: Offshoot,
  pairings: [Pairing],
) {
  require before.has_offshoot(offshoot), before.is_covered_by(offshoot, pairings)
  require after.has_folded(before, offshoot, pairings)
  claim after.is_no_dearer_than(before)

  prove every rival: Rival {
    if before.admits(rival, before.ranges) {
      after.admits(rival.without(offshoot.sites), after.ranges)
        and after.total(rival.without(offshoot.sites).levels) <= before.total(rival.levels)
    }
  } by {
    routes_avoid_offshoot(before, after, offshoot, pairings, rival)
    folding_adds_no_cost(before, after, offshoot, pairings, rival)
  }
}

// If the site is built, so is the feeder, and it's nearer to the source.
spec fn Rival.is_behind(self, site: Int, feeder: Int) -> Bool {
  (@levels.get(site) else 0) <= 0
    or ((@levels.get(feeder) else 0) > 0
      and 0 <= (@depths.get(feeder) else -1) < (@depths.get(site) else -1))
}

proof fn route_passes_feeder(problem: Problem, offshoot: Offshoot, rival: Rival, site: Size) {
  require problem.has_offshoot(offshoot), problem.admits(rival, problem.ranges)
  require is_among(offshoot.sites, site)
  decreases max(rival.depths.get(site) else 0, 0)
  claim rival.is_behind(site, offshoot.feeder)

  feed = problem.nodes[site].arcs.first_where(arc => rival.is_fed_by(site, arc)) else return
  if feed.to != offshoot.feeder { route_passes_feeder(problem, offshoot, rival, feed.to) }
}

proof fn routes_avoid_offshoot(
  before: Problem,
  after: Problem,
  offshoot: Offshoot,
  pairings: [Pairing],
  rival: Rival,
) {
  require before.has_offshoot(offshoot), after.has_folded(before, offshoot, pairings)
  require before.admits(rival, before.ranges)
  claim after.admits(rival.without(offshoot.sites), after.ranges)

  prove every site in offshoot.sites { rival.is_behind(site, offshoot.feeder) } by {
    route_passes_feeder(before, offshoot, rival, site)
  }

  rest = rival.without(offshoot.sites)
  prove every site, node in before.nodes {
    every arc in node.arcs {
      if rest.levels[site] > 0 and rival.is_fed_by(site, arc) { rest.is_fed_by(site, arc) }
    }
  } by {
    feed_avoids_offshoot(before, offshoot, rival, site, arc)
  }
}

proof fn feed_avoids_offshoot(
  problem: Problem,
  offshoot: Offshoot,
  rival: Rival,
  site: Int,
  feed: Arc,
) {
  require problem.has_offshoot(offshoot), problem.admits(rival, problem.ranges)
  require rival.is_fed_by(site, feed), rival.levels[site] > 0, problem.nodes[site].arcs.has(feed)
  claim is_among(offshoot.sites, site) or not is_among(offshoot.sites, feed.to)

  if is_among(offshoot.sites, feed.to) { route_passes_feeder(problem, offshoot, rival, feed.to) }
}

proof fn folding_adds_no_cost(
  before: Problem,
  after: Problem,
  offshoot: Offshoot,
  pairings: [Pairing],
  rival: Rival,
) {
  require before.has_offshoot(offshoot), after.has_folded(before, offshoot, pairings)
  require before.admits(rival, before.ranges), before.is_covered_by(offshoot, pairings)
  claim after.total(rival.without(offshoot.sites).levels) <= before.total(rival.levels)

  all_sites = range_list(0, rival.levels.size)
  sum_leaves_out(rival.levels.size, offshoot.sites, site => before.cost_at(rival.levels, site))
  sum_differs_at(
    all_sites,
    offshoot.feeder,
    site => after.cost_at(rival.without(offshoot.sites).levels, site),
    site => if is_among(offshoot.sites, site) { 0 } else { before.cost_at(rival.levels, site) },
  )
}

proof fn sum_leaves_out(count: Int, sites: [Size], cost: fn(Int) -> Int) {
  require every index, site in sites {
    site < count and every earlier in 0..index { sites[earlier] != site }
  }

  decreases sites.size
  claim range_list(0, count).sum(site => if is_among(sites, site) { 0 } else { cost(site) })
    == range_list(0, count).sum(cost) - sites.sum(site => cost(site))

  last = sites.last() else return
  others = sites[..sites.size - 1]
  sum_leaves_out(count, others, cost)
  sum_differs_at(
    range_list(0, count),
    last,
    site => if is_among(sites, site) { 0 } else { cost(site) },
    site => if is_among(others, site) { 0 } else { cost(site) },
  )
}
