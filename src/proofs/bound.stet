part of bound

spec fn needs_route(problem: Problem, ranges: [Range], site: Int) -> Bool {
  0 <= site < ranges.size and ranges[site].low > 0 and site != problem.source
}

spec fn Bound.fits(self, ranges: [Range]) -> Bool {
  are_within(@levels, ranges) and @unpaid.size == ranges.size and every site, range in ranges {
    range.low >= 0
      and @unpaid[site].size == range.high + 1
      and every level in range.low..=range.high { @unpaid[site][level] >= 0 }
  }
}

spec fn Bound.unpaid_on(self, levels: [Int]) -> Int {
  range_list(0, levels.size).sum(site => @unpaid_at(levels, site))
}

spec fn Bound.is_true(self, problem: Problem, ranges: [Range]) -> Bool {
  opaque

  every rival: Rival {
    if problem.admits(rival, ranges) {
      @cost + @unpaid_on(rival.levels) <= problem.total(rival.levels)
    }
  }
}

proof fn starts_true(problem: Problem, ranges: [Range], bound: Bound) {
  require problem.contains(ranges), bound.fits(ranges), bound.cost == problem.total(bound.levels)
  require every site, node in problem.nodes {
    every level, unpaid in bound.unpaid[site] {
      unpaid == node.costs[level] - node.costs[bound.levels[site]]
    }
  }

  claim bound.is_true(problem, ranges)

  prove every rival: Rival {
    if problem.admits(rival, ranges) {
      bound.cost + bound.unpaid_on(rival.levels) <= problem.total(rival.levels)
    }
  } by {
    sum_le(
      range_list(0, ranges.size),
      site => problem.cost_at(bound.levels, site) + bound.unpaid_at(rival.levels, site),
      site => problem.cost_at(rival.levels, site),
    )
  }
}

proof fn each_share_is_covered(problem: Problem, ranges: [Range], bound: Bound, rival: Rival) {
  require bound.fits(ranges), bound.is_true(problem, ranges), problem.admits(rival, ranges)
  claim bound.cost <= problem.total(rival.levels)
  claim every site in 0..ranges.size {
    bound.cost + bound.unpaid_at(rival.levels, site) <= problem.total(rival.levels)
  }

  prove bound.cost + bound.unpaid_on(rival.levels) <= problem.total(rival.levels)
}

proof fn sums_keep_gaps(count: Int, low: fn(Int) -> Int, high: fn(Int) -> Int) {
  require count >= 0, every index in 0..count { low(index) <= high(index) }
  claim range_list(0, count).sum(low) <= range_list(0, count).sum(high)
  claim every index in 0..count {
    high(index) - low(index) <= range_list(0, count).sum(high) - range_list(0, count).sum(low)
  }

  if count > 0 { sums_keep_gaps(count - 1, low, high) }
}

spec fn takes(exits: [Exit], site: Int, level: Int) -> Bool {
  any exit in exits { exit.site == site and exit.level <= level }
}

spec fn are_distinct(exits: [Exit]) -> Bool {
  every later in 0..exits.size {
    every earlier in 0..later { exits[earlier].site != exits[later].site }
  }
}

spec fn are_above(exits: [Exit], levels: [Int]) -> Bool {
  every exit in exits { exit.site < levels.size and exit.level > levels[exit.site] }
}

spec fn takes_any(exits: [Exit], rival: Rival) -> Bool {
  any site, level in rival.levels { takes(exits, site, level) }
}

spec fn are_ways_out(exits: [Exit], problem: Problem, ranges: [Range], levels: [Int]) -> Bool {
  are_distinct(exits) and are_above(exits, levels) and every rival: Rival {
    if problem.admits(rival, ranges) { takes_any(exits, rival) }
  }
}

spec fn Bound.is_owed(self, exit: Exit, price: Int) -> Bool {
  exit.site < @unpaid.size
    and every level, unpaid in @unpaid[exit.site] { level < exit.level or price <= unpaid }
}

spec fn Bound.is_some_price(self, exit: Exit, price: Int) -> Bool {
  exit.site < @unpaid.size
    and any level, unpaid in @unpaid[exit.site] { level >= exit.level and price == unpaid }
}

spec fn Bound.is_least_price(self, exits: [Exit], price: Int) -> Bool {
  opaque

  (every exit in exits { @is_owed(exit, price) })
    and any exit in exits { @is_some_price(exit, price) }
}

spec fn Bound.has_paid(self, before: Bound, exits: [Exit], price: Int) -> Bool {
  @cost == before.cost + price
    and @levels.size == before.levels.size == @unpaid.size == before.unpaid.size
    and every site, row in before.unpaid {
      @unpaid[site].size == row.size
        and (@levels[site] == before.levels[site]
          or (takes(exits, site, @levels[site]) and @levels[site] < row.size))
        and every level, unpaid in row {
          @unpaid[site][level] == unpaid - if takes(exits, site, level) { price } else { 0 }
        }
    }
}

spec fn Bound.has_paid_toward(self, before: Bound, exit: Exit, price: Int) -> Bool {
  @cost == before.cost
    and @levels.size == before.levels.size == @unpaid.size == before.unpaid.size
    and every site, row in before.unpaid {
      @unpaid[site].size == row.size
        and (@levels[site] == before.levels[site]
          or (site == exit.site and exit.level <= @levels[site] < row.size))
        and every level, unpaid in row {
          @unpaid[site][level]
            == unpaid - if site == exit.site and exit.level <= level { price } else { 0 }
        }
    }
}

proof fn paying_keeps_true(
  problem: Problem,
  ranges: [Range],
  before: Bound,
  after: Bound,
  exits: [Exit],
  price: Int,
) {
  require before.fits(ranges), before.is_true(problem, ranges)
  require are_ways_out(exits, problem, ranges, before.levels)
  require before.is_least_price(exits, price), after.has_paid(before, exits, price)
  claim after.fits(ranges)
  claim after.is_true(problem, ranges)

  prove every rival: Rival {
    if problem.admits(rival, ranges) {
      after.unpaid_on(rival.levels) + price <= before.unpaid_on(rival.levels)
    }
  } by {
    sums_keep_gaps(
      ranges.size,
      site => after.unpaid_at(rival.levels, site),
      site => before.unpaid_at(rival.levels, site),
    )
  }
}

spec fn Explorer.is_ready(self, problem: Problem) -> Bool {
  @is_leader.get(problem.source) == true
    and @needs.size == problem.nodes.size
    and every need in @needs { need == unseen }
}

spec fn are_marks(needs: [Int], levels: [Int], seen: [Size]) -> Bool {
  needs.size == levels.size and every site, need in needs {
    need == unseen or (seen.has(site) and (need == on_island or need > levels[site]))
  }
}

spec fn is_followed(arc: Arc, level: Int, ranges: [Range], needs: [Int]) -> Bool {
  0 <= level < arc.needs.size
    and arc.to < ranges.size == needs.size
    and (arc.needs[level] > ranges[arc.to].high or needs[arc.to] <= max(arc.needs[level], 0))
}

spec fn is_explored_except(
  problem: Problem,
  ranges: [Range],
  levels: [Int],
  needs: [Int],
  pending: [Size],
  current: Int,
) -> Bool {
  needs.size == levels.size == problem.nodes.size and every site, node in problem.nodes {
    if needs[site] == on_island and site != current and not pending.has(site) {
      site != problem.source
        and every arc in node.arcs { is_followed(arc, levels[site], ranges, needs) }
    }
  }
}

spec fn is_raised_in_vain(
  problem: Problem,
  ranges: [Range],
  levels: [Int],
  needs: [Int],
  raised: [Int],
) -> Bool {
  raised.size == levels.size == needs.size == ranges.size == problem.nodes.size
    and every site, level in raised {
      level == levels[site]
        or (needs[site] == on_island
          and levels[site] < level <= ranges[site].high
          and every arc in problem.nodes[site].arcs { is_followed(arc, level, ranges, needs) })
    }
}

spec fn is_listed(exits: [Exit], site: Int, level: Int, range: Range) -> Bool {
  level > range.high or takes(exits, site, level)
}

spec fn is_island(
  problem: Problem,
  ranges: [Range],
  levels: [Int],
  needs: [Int],
  exits: [Exit],
) -> Bool {
  is_explored_except(problem, ranges, levels, needs, [], -1)
    and ranges.size == needs.size
    and every site, need in needs {
      (need == on_island or need > levels[site])
        and is_listed(exits, site, max(need, levels[site] + 1), ranges[site])
    }
}

proof fn every_rival_exits(
  problem: Problem,
  ranges: [Range],
  levels: [Int],
  needs: [Int],
  leader: Int,
  exits: [Exit],
) {
  require is_island(problem, ranges, levels, needs, exits)
  require needs_route(problem, ranges, leader), needs[leader] == on_island
  claim every rival: Rival {
    if problem.admits(rival, ranges) { takes_any(exits, rival) }
  } by {
    route_exits(problem, ranges, levels, needs, exits, rival, leader)
  }
}

// Follows a rival's route toward the source, which isn't on the island.
proof fn route_exits(
  problem: Problem,
  ranges: [Range],
  levels: [Int],
  needs: [Int],
  exits: [Exit],
  rival: Rival,
  site: Int,
) {
  require is_island(problem, ranges, levels, needs, exits), problem.admits(rival, ranges)
  require 0 <= site < needs.size, needs[site] == on_island, rival.levels[site] > 0
  decreases max(rival.depths.get(site) else 0, 0)
  claim takes_any(exits, rival)

  if rival.levels[site] > levels[site] { return }

  feed = problem.nodes[site].arcs.first_where(arc => rival.is_fed_by(site, arc)) else return
  if needs[feed.to] == on_island {
    route_exits(problem, ranges, levels, needs, exits, rival, feed.to)
  }
}
