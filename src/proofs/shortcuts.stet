part of bound

spec fn Reach.passes(self, site: Int) -> Bool {
  (some(leader), some(source)) = (@from_leader.get(site), @from_source.get(site)) else return false
  leader + source <= @limit
}

spec fn Reach.cuts_short(self, site: Int, arc: Arc) -> Bool {
  @passes(site)
    and @from_leader.get(site) is some(near)
    and @from_leader.get(arc.to) is some(far)
    and @from_source.get(arc.to) is some(rest)
    and near + 1 < far
    and near + 1 + rest <= @limit
}

spec fn Reach.are_far_end_needs(self, problem: Problem, levels: [Int], needs: [Int]) -> Bool {
  needs.size == levels.size == problem.nodes.size and every site, node in problem.nodes {
    needs[site] > levels[site] and every arc in node.arcs {
      if @cuts_short(site, arc) {
        arc.needs.get(levels[site]) is some(need) and needs[arc.to] <= need
      }
    }
  }
}

// At this level, the site asks no less of the far end of any shortcut than `needs` does.
spec fn Reach.is_in_vain(
  self,
  problem: Problem,
  ranges: [Range],
  needs: [Int],
  site: Int,
  level: Int,
) -> Bool {
  problem.nodes.get(site) is some(node) and every arc in node.arcs {
    if @cuts_short(site, arc) { is_followed(arc, level, ranges, needs) }
  }
}

spec fn Reach.has_exit(
  self,
  problem: Problem,
  ranges: [Range],
  needs: [Int],
  exits: [Exit],
  site: Int,
) -> Bool {
  (some(range), some(need)) = (ranges.get(site), needs.get(site)) else return false
  is_listed(exits, site, need, range) and every level in 0..=range.high {
    takes(exits, site, level) or @is_in_vain(problem, ranges, needs, site, level)
  }
}

spec fn Reach.is_cut_off(
  self,
  problem: Problem,
  ranges: [Range],
  needs: [Int],
  exits: [Exit],
) -> Bool {
  problem.contains(ranges)
    and @from_leader.size == ranges.size
    and @from_leader[problem.source] > @limit
    and problem.has_no_fewer_hops(ranges, @from_source)
    and every site in 0..ranges.size { @has_exit(problem, ranges, needs, exits, site) }
}

proof fn every_rival_cuts_short(
  problem: Problem,
  ranges: [Range],
  reach: Reach,
  needs: [Int],
  exits: [Exit],
  leader: Int,
) {
  require reach.is_cut_off(problem, ranges, needs, exits), needs_route(problem, ranges, leader)
  require reach.from_leader[leader] == 0, problem.max_hops[leader] == reach.limit
  claim every rival: Rival {
    if problem.admits(rival, ranges) { takes_any(exits, rival) }
  } by {
    route_cuts_short(problem, ranges, reach, needs, exits, rival, leader)
  }
}

// Follows a rival's route toward the source. It's shorter than any that's been paid for, so one of
// its links is a shortcut.
proof fn route_cuts_short(
  problem: Problem,
  ranges: [Range],
  reach: Reach,
  needs: [Int],
  exits: [Exit],
  rival: Rival,
  site: Int,
) {
  require reach.is_cut_off(problem, ranges, needs, exits), problem.admits(rival, ranges)
  require 0 <= site < ranges.size, rival.levels[site] > 0
  require rival.depths.get(site) is some(depth)
    and 0 <= depth <= reach.limit - reach.from_leader[site]
  decreases max(rival.depths.get(site) else 0, 0)
  claim takes_any(exits, rival)

  feed = problem.nodes[site].arcs.first_where(arc => rival.is_fed_by(site, arc)) else return
  if reach.from_leader[feed.to] <= reach.from_leader[site] + 1 {
    route_cuts_short(problem, ranges, reach, needs, exits, rival, feed.to)
    return
  }

  // So the rival takes the exit at one end of this link or the other.
  prove reach.cuts_short(site, feed)
}
