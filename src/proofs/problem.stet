part of problem

spec fn level_of(survey: Survey, site: Int, mast: Size?) -> Int {
  (some(built), some(sections)) = (survey.sites.get(site), mast) else return 0
  sections - built.standing_sections + 1
}

pub spec fn as_rival(survey: Survey, network: Network) -> Rival {
  Rival {
    levels: range_list(0, network.masts.size)
      .map(site => level_of(survey, site, network.masts.get(site) else none)),
    depths: range_list(0, network.masts.size).map(site => depth(network.hops, site)),
  }
}

pub spec fn builds_required_sites(network: Network, ranges: [Range]) -> Bool {
  every site, range in ranges { range.low == 0 or network.masts.get(site) is some(some(_)) }
}

pub spec fn weighted_bill(survey: Survey, masts: [Size?]) -> Int {
  survey.bill(masts) * rupee_weight(survey) + survey.relays_built(masts)
}

spec fn weighted_bill_at(survey: Survey, site: Int, mast: Size?) -> Int {
  survey.bill_at(site, mast) * rupee_weight(survey) + survey.relays_at(site, mast)
}

spec fn is_range_of(survey: Survey, site: Int, range: Range) -> Bool {
  0 <= site < survey.sites.size
    and 0 <= range.low <= range.high <= survey.most_new_sections(site) + 1
    and (range.low == 0 or (range.low == 1 and survey.sites[site].role is not :relay))
    and (range.high == survey.most_new_sections(site) + 1 or every network: Network {
      if network.is_allowed(survey) { network.masts[site] is none }
    })
}

spec fn are_costs_of(survey: Survey, site: Int, costs: [Cost]) -> Bool {
  0 <= site < survey.sites.size
    and costs.size == survey.most_new_sections(site) + 2
    and costs[0] == 0
    and every sections in survey.sites[site].standing_sections..=survey.most_sections(site) {
      costs[level_of(survey, site, sections)] == weighted_bill_at(survey, site, sections)
    }
}

spec fn are_priced(survey: Survey, nodes: [Node]) -> Bool {
  nodes.size == survey.sites.size
    and every site, node in nodes { are_costs_of(survey, site, node.costs) }
}

spec fn asks_no_more(survey: Survey, link: Link, needs: [Int]) -> Bool {
  opaque

  link.near < survey.sites.size
    and link.far < survey.sites.size
    and every near in survey.sites[link.near].standing_sections..=survey.most_sections(link.near) {
      every far in survey.sites[link.far].standing_sections..=survey.most_sections(link.far) {
        if survey.can_carry(link, near, far) {
          needs.get(level_of(survey, link.near, near)) is some(need)
            and need <= level_of(survey, link.far, far)
        }
      }
    }
}

spec fn asks_no_more_back(survey: Survey, link: Link, needs: [Int]) -> Bool {
  opaque

  link.near < survey.sites.size
    and link.far < survey.sites.size
    and every near in survey.sites[link.near].standing_sections..=survey.most_sections(link.near) {
      every far in survey.sites[link.far].standing_sections..=survey.most_sections(link.far) {
        if survey.can_carry(link, near, far) {
          needs.get(level_of(survey, link.far, far)) is some(need)
            and need <= level_of(survey, link.near, near)
        }
      }
    }
}

spec fn has_arcs(survey: Survey, nodes: [Node], link: Link) -> Bool {
  opaque

  if not works_at_tallest(survey, link) { return true }
  link.near < nodes.size
    and link.far < nodes.size
    and (any arc in nodes[link.near].arcs {
      arc.to == link.far and asks_no_more(survey, link, arc.needs)
    })
    and (any arc in nodes[link.far].arcs {
      arc.to == link.near and asks_no_more_back(survey, link, arc.needs)
    })
}

spec fn has_only_gained_arcs(before: [Node], after: [Node]) -> Bool {
  after.size == before.size and every site, node in before {
    after[site].costs == node.costs
      and node.arcs.size <= after[site].arcs.size
      and every index, arc in node.arcs { after[site].arcs[index] == arc }
  }
}

proof fn link_feeds(survey: Survey, nodes: [Node], network: Network, link: Link, site: Int) {
  require network.is_allowed(survey), has_arcs(survey, nodes, link), 0 <= site < nodes.size
  require works_as_built(survey, link, network.masts), leads_nearer(link, site, network.hops)
  claim any arc in nodes[site].arcs { as_rival(survey, network).is_fed_by(site, arc) }

  (some(near), some(far)) = (network.masts[link.near], network.masts[link.far]) else return
  prove near <= survey.most_sections(link.near) and far <= survey.most_sections(link.far)
}

proof fn network_is_rival(survey: Survey, problem: Problem, network: Network) {
  require problem.source == survey.source, are_priced(survey, problem.nodes)
  require every link in survey.links { has_arcs(survey, problem.nodes, link) }
  require every site, range in problem.ranges { is_range_of(survey, site, range) }
  require every index, site in survey.sites {
    problem.max_hops.get(index) is some(limit) and (limit is none or limit == site.max_hops)
  }

  require network.is_allowed(survey), builds_required_sites(network, problem.ranges)
  claim problem.admits(as_rival(survey, network), problem.ranges)
  claim problem.total(as_rival(survey, network).levels) == weighted_bill(survey, network.masts)

  rival = as_rival(survey, network)
  prove every site, mast in network.masts {
    if mast is some(sections) { sections <= survey.most_sections(site) }
  }

  prove every site, node in problem.nodes {
    every link in survey.links {
      if works_as_built(survey, link, network.masts) and leads_nearer(link, site, network.hops) {
        any arc in node.arcs { rival.is_fed_by(site, arc) }
      }
    }
  } by {
    link_feeds(survey, problem.nodes, network, link, site)
  }

  weighted_sums_add(
    network.masts.size,
    rupee_weight(survey),
    site => problem.cost_at(rival.levels, site),
    site => survey.bill_at(site, network.masts.get(site) else none),
    site => survey.relays_at(site, network.masts.get(site) else none),
  )
}

proof fn weighted_sums_add(
  count: Int,
  weight: Int,
  whole: fn(Int) -> Int,
  heavy: fn(Int) -> Int,
  light: fn(Int) -> Int,
) {
  require count >= 0,
    every index in 0..count { whole(index) == heavy(index) * weight + light(index) }
  claim range_list(0, count).sum(whole)
    == range_list(0, count).sum(heavy) * weight + range_list(0, count).sum(light)

  if count > 0 { weighted_sums_add(count - 1, weight, whole, heavy, light) }
}

pub spec fn is_trimmed(levels: [Int], before: [Int], ranges: [Range]) -> Bool {
  levels.size == before.size and every site, level in levels {
    level == before[site] or (site < ranges.size and ranges[site].low <= level < before[site])
  }
}

// If the arc works at these levels, its other end is at most one hop further.
pub spec fn is_counted(arc: Arc, site: Int, levels: [Int], hops: [Int]) -> Bool {
  (some(level), some(other_level)) = (levels.get(site), levels.get(arc.to)) else return true
  need = arc.needs.get(level) else return true
  (some(count), some(other_count)) = (hops.get(site), hops.get(arc.to)) else return false
  other_level < need or other_count <= count + 1
}

spec fn Problem.are_hops_except(
  self,
  start: Int,
  levels: [Int],
  hops: [Int],
  queue: [Size],
  visited: Int,
) -> Bool {
  hops.size == @nodes.size
    and hops.get(start) == 0
    and visited >= 0
    and every site, node in @nodes {
      0 <= hops[site] <= unreached
        and ((any at in visited..queue.size { queue[at] == site })
          or every arc in node.arcs { is_counted(arc, site, levels, hops) })
    }
}

pub spec fn Problem.are_hops_from(self, start: Int, levels: [Int], hops: [Int]) -> Bool {
  hops.size == @nodes.size and hops.get(start) == 0 and every site, node in @nodes {
    every arc in node.arcs { is_counted(arc, site, levels, hops) }
  }
}

pub spec fn Rival.is_no_nearer(self, site: Int, hops: [Int]) -> Bool {
  (some(level), some(depth)) = (@levels.get(site), @depths.get(site)) else return true
  level <= 0 or depth < 0 or (hops.get(site) is some(fewest) and fewest <= depth)
}

pub spec fn Problem.has_no_fewer_hops(self, ranges: [Range], hops: [Int]) -> Bool {
  opaque

  every rival: Rival {
    if @admits(rival, ranges) {
      every site in 0..ranges.size { rival.is_no_nearer(site, hops) }
    }
  }
}

proof fn tallest_have_fewest_hops(problem: Problem, ranges: [Range], tallest: [Int], hops: [Int]) {
  require problem.contains(ranges), problem.are_hops_from(problem.source, tallest, hops)
  require tallest.size == ranges.size, every site, range in ranges { tallest[site] == range.high }
  claim problem.has_no_fewer_hops(ranges, hops)

  prove every rival: Rival {
    every site in 0..ranges.size {
      if problem.admits(rival, ranges) { rival.is_no_nearer(site, hops) }
    }
  } by {
    route_is_no_shorter(problem, ranges, tallest, hops, rival, site)
  }
}

proof fn route_is_no_shorter(
  problem: Problem,
  ranges: [Range],
  tallest: [Int],
  hops: [Int],
  rival: Rival,
  site: Int,
) {
  require problem.contains(ranges), problem.are_hops_from(problem.source, tallest, hops)
  require tallest.size == ranges.size, every each, range in ranges { tallest[each] == range.high }
  require problem.admits(rival, ranges), 0 <= site < ranges.size
  decreases max(rival.depths.get(site) else 0, 0)
  claim rival.is_no_nearer(site, hops)

  feed = problem.nodes[site].arcs.first_where(arc => rival.is_fed_by(site, arc)) else return
  route_is_no_shorter(problem, ranges, tallest, hops, rival, feed.to)
}
