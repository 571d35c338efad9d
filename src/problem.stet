// The survey as the search sees it: a level to choose at each site, and which pairs of levels make
// each link work. Level 0 leaves a site unbuilt, and level n builds it with n - 1 sections on top
// of any that stand.
part folds, offshoots, spurs, proofs/folds, proofs/offshoots, proofs/problem, proofs/spurs

import ./network { Network, depth, leads_nearer, works_as_built }
import ./reachable { hops_with_tallest_masts, works_at_tallest }
import ./survey { Link, Site, Survey }

// The search counts money and relays in one number. A relay adds 1, and a rupee adds more than all
// of the relays could, so they only break ties. On a large survey that may not fit in an Int.
pub type Cost = i128

pub fn rupee_weight(survey: Survey) -> Int { survey.sites.size + 1 }

// One direction of a link. With this site at level n, the site `to` needs at least level needs[n],
// which is above its highest if no mast there would do.
pub type Arc { pub readonly to: Size, pub readonly needs: List<Int> }
  claim never_rises(@needs)

pub type Node { pub readonly costs: List<Cost>, pub readonly arcs: List<Arc> }
  claim @costs.is_sorted()
  claim every arc in @arcs { arc.needs.size == @costs.size }

// The levels that a site may take.
pub data Range { low: Int, high: Int }

// Whether the site has to be built and connected. At first that's so of the source and of each
// school that can be reached. Folding and branching can make it so of a relay too.
pub fn Range.is_required(self) -> Bool { @low > 0 }

// A site that's been folded away, or that nothing can reach, has no level but 0.
pub fn Range.is_in_play(self) -> Bool { @high > 0 }

pub type Problem {
  pub readonly source: Size,
  pub readonly nodes: List<Node>,
  pub readonly ranges: List<Range>,
  // The most hops that there may be between each site and the source.
  pub readonly max_hops: List<Int?>,
}
  claim @source < @nodes.size == @ranges.size and @ranges[@source].low > 0
  claim @max_hops.size == @nodes.size
  claim every site, range in @ranges { 0 <= range.low <= range.high < @nodes[site].costs.size }
  claim are_two_way(@nodes)

spec fn are_two_way(nodes: [Node]) -> Bool {
  every site, node in nodes {
    every arc in node.arcs {
      arc.to < nodes.size and any back in nodes[arc.to].arcs {
        back.to == site and are_mirrored(arc.needs, back.needs)
      }
    }
  }
}

// The same pairs of levels work, from either end of the link.
spec fn are_mirrored(outward: [Int], back: [Int]) -> Bool {
  opaque

  every near, need in outward {
    every far, back_need in back { (need <= far) == (back_need <= near) }
  }
}

pub spec fn never_rises(needs: [Int]) -> Bool {
  every low in 0..needs.size {
    every high in low..needs.size { needs[high] <= needs[low] }
  }
}

// Any plan at all, for the claims to compare with. `depths` falls along each site's route.
pub spec data Rival { levels: List<Int>, depths: List<Int> }

pub spec fn are_within(levels: [Int], ranges: [Range]) -> Bool {
  levels.size == ranges.size
    and every site, range in ranges { range.low <= levels[site] <= range.high }
}

pub spec fn Rival.is_fed_by(self, site: Int, arc: Arc) -> Bool {
  0 <= site < @levels.size == @depths.size
    and arc.to < @levels.size
    and arc.needs.get(@levels[site]) is some(need)
    and @levels[arc.to] >= max(need, 1)
    and 0 <= @depths[arc.to] < @depths[site]
}

pub spec fn Problem.allows_depth(self, site: Int, depth: Int) -> Bool {
  if @max_hops.get(site) is some(some(limit)) { depth <= limit } else { true }
}

pub spec fn Problem.routes(self, rival: Rival) -> Bool {
  opaque

  rival.levels.size == @nodes.size and every site, node in @nodes {
    if rival.levels[site] > 0 and site != @source {
      @allows_depth(site, rival.depths.get(site) else 0)
        and any arc in node.arcs { rival.is_fed_by(site, arc) }
    }
  }
}

pub spec fn Problem.admits(self, rival: Rival, ranges: [Range]) -> Bool {
  are_within(rival.levels, ranges) and @routes(rival)
}

pub spec fn Problem.cost_at(self, levels: [Int], site: Int) -> Int {
  if 0 <= site < min(levels.size, @nodes.size) {
    @nodes[site].costs.get(levels[site]) else 0
  } else {
    0
  }
}

pub spec fn Problem.total(self, levels: [Int]) -> Int {
  opaque

  range_list(0, levels.size).sum(site => @cost_at(levels, site))
}

pub spec fn Problem.costs_at_least(self, cost: Int) -> Bool {
  every rival: Rival {
    if @admits(rival, @ranges) { cost <= @total(rival.levels) }
  }
}

pub fn Problem.is_in_play(self, site: Size) -> Bool { @ranges[site].is_in_play() }

pub fn Problem.contains(self, ranges: [Range]) -> Bool {
  ranges.size == @ranges.size and every site, range in ranges {
    @ranges[site].low <= range.low <= range.high <= @ranges[site].high
  }
}

pub fn Problem.new(survey: Survey) -> Problem {
  claim result.ranges.size == survey.sites.size
  claim every site, range in result.ranges {
    range.low == 0 or survey.sites[site].role is not :relay
  }

  // No way to build the network is lost, or changes its cost.
  claim every network: Network {
    if network.is_allowed(survey) and builds_required_sites(network, result.ranges) {
      rival = as_rival(survey, network)
      result.admits(rival, result.ranges)
        and result.total(rival.levels) == weighted_bill(survey, network.masts)
    }
  } by {
    network_is_rival(survey, result, network)
  }

  Problem {
    source: survey.source,
    nodes: linked_nodes(survey),
    ranges: level_ranges(survey),
    max_hops: survey.sites.map(
      site => limit_to_keep(site.max_hops.map(limit => Int(limit)), survey.sites.size)
    ),
  }
}

// A limit that not even a chain through every site could break would only slow the search.
fn limit_to_keep(max_hops: Int?, site_count: Size) -> Int? {
  limit = try max_hops
  if limit < site_count - 1 { limit } else { none }
}

fn level_ranges(survey: Survey) -> List<Range> {
  claim result.size == survey.sites.size and result[survey.source].low > 0
  claim every site, range in result { is_range_of(survey, site, range) }

  var ranges = List<Range>()
  for site, hops in hops_with_tallest_masts(survey) {
    invariant site <= survey.source or ranges[survey.source].low > 0

    low = if survey.sites[site].role is :relay { 0 } else { 1 }
    high = survey.most_new_sections(site) + 1
    ranges.push(if hops is none { Range { low: 0, high: 0 } } else { Range { low, high } })
  }

  ranges
}

fn linked_nodes(survey: Survey) -> List<Node> {
  claim are_priced(survey, result) and are_two_way(result)
  claim every link in survey.links { has_arcs(survey, result, link) }

  var nodes =
    List.filled_by(survey.sites.size, site => Node { costs: level_costs(survey, site), arcs: [] })
  for link in survey.links { add_arcs(edit nodes, survey, link) }

  nodes
}

fn add_arcs(edit nodes: List<Node>, survey: Survey, link: Link) {
  proved require are_priced(survey, nodes), link.near < nodes.size, link.far < nodes.size
  claim has_only_gained_arcs(old nodes, nodes)
  claim has_arcs(survey, nodes, link)
  claim if are_two_way(old nodes) { are_two_way(nodes) }

  if not survey.link_can_work(link) { return }
  outward = far_levels_needed(survey, link)
  back = reversed_needs(outward, nodes[link.far].costs.size)
  prove are_mirrored(outward, back) and are_mirrored(back, outward)
  nodes[link.near].arcs.push(Arc { to: link.far, needs: outward })
  nodes[link.far].arcs.push(Arc { to: link.near, needs: back })
}

fn level_costs(survey: Survey, site: Size) -> List<Cost> {
  require site < survey.sites.size
  claim are_costs_of(survey, site, result) and result.is_sorted()

  relays = if survey.sites[site].role is :relay { 1 } else { 0 }
  List.filled_by(survey.most_new_sections(site) + 2, level => {
    sections = sections_at(survey, site, level) else return 0
    i128(survey.site_cost(site, sections)) * rupee_weight(survey) + relays
  })
}

fn reversed_needs(outward: [Int], level_count: Size) -> List<Int> {
  proved require never_rises(outward)
  claim result.size == level_count and never_rises(result)
  claim every far in 0..level_count {
    every near, need in outward { (need <= far) == (result[far] <= near) }
  }

  var back = List<Int>()
  for level in 0..level_count {
    invariant back.size == level and never_rises(back)
    invariant every far in 0..level {
      0 <= back[far] <= outward.size
        and every near, need in outward { (need <= far) == (back[far] <= near) }
    }

    least = outward.partition_point(need => need > level)
    back.push(least)
  }

  back
}

// The far mast can only come down as the near one goes up, so one walk finds every step.
fn far_levels_needed(survey: Survey, link: Link) -> List<Int> {
  require link.near < survey.sites.size, link.far < survey.sites.size
  claim result.size == survey.most_new_sections(link.near) + 2 and never_rises(result)
  claim asks_no_more(survey, link, result)

  near_standing = survey.sites[link.near].standing_sections
  far_standing = survey.sites[link.far].standing_sections
  var far_sections = survey.most_sections(link.far) + 1
  var needs: List<Int> = [far_sections - far_standing + 1]
  for near_sections in near_standing..survey.most_sections(link.near) + 1 {
    invariant needs.size == near_sections - near_standing + 1

    while far_sections > far_standing and survey.link_works(link, near_sections, far_sections - 1) {
      far_sections -= 1
    }

    needs.push(far_sections - far_standing + 1)
  }

  needs
}

fn sections_at(survey: Survey, site: Size, level: Int) -> Size? {
  if level == 0 { none } else { survey.sites[site].standing_sections + level - 1 }
}

pub fn masts_at(survey: Survey, levels: [Int]) -> List<Size?> {
  List.filled_by(levels.size, site => sections_at(survey, site, levels[site]))
}

pub fn Problem.cost(self, levels: [Int]) -> Cost {
  claim result == @total(levels)

  var total: Cost = 0
  for site, level in levels { total += @nodes[site].costs[level] }

  total
}

// The count of hops for a site that no links lead to.
pub const unreached = 1 << 60

// The fewest links that work at these levels between `start` and each site.
pub fn Problem.hops_from(self, start: Size, levels: [Int]) -> List<Int> {
  claim @are_hops_from(start, levels, result)

  var hops = List.filled(@nodes.size, unreached)
  var queue: List<Size> = [start], visited = 0
  queue.reserve(@nodes.size)
  hops[start] = 0
  while visited < queue.size {
    invariant @are_hops_except(start, levels, hops, queue, visited)

    site = queue[visited]
    next = hops[site] + 1
    for index, arc in @nodes[site].arcs {
      invariant visited < queue.size and queue[visited] == site and next == hops[site] + 1
      invariant every done in 0..index { is_counted(@nodes[site].arcs[done], site, levels, hops) }

      if hops[arc.to] > next and levels[arc.to] >= arc.needs[levels[site]] {
        hops[arc.to] = next
        queue.push(arc.to)
      }
    }

    visited += 1
  }

  hops
}

// The fewest hops that any levels in these ranges give each site.
pub fn Problem.fewest_hops(self, ranges: [Range]) -> List<Int> {
  proved require @contains(ranges)
  claim @has_no_fewer_hops(ranges, result)

  tallest = ranges.map(range => range.high)
  hops = @hops_from(@source, tallest)
  proof tallest_have_fewest_hops(self, ranges, tallest, hops)
  hops
}

// Whether these levels connect every required site, within its limit on hops.
pub fn Problem.connects(self, levels: [Int]) -> Bool {
  for site, hops in @hops_from(@source, levels) {
    if not @ranges[site].is_required() { continue }
    if hops == unreached or (@max_hops[site] is some(limit) and hops > limit) { return false }
  }

  true
}

// Lowers each mast as far as it can go without cutting off a required site, the dearest first.
pub fn Problem.trim(self, edit levels: List<Int>) {
  claim is_trimmed(levels, old levels, @ranges)

  order =
    List.filled_by(levels.size, site => site).sorted_by(site => -@nodes[site].costs[levels[site]])
  for site in order {
    while levels[site] > @ranges[site].low {
      levels[site] -= 1
      if not @connects(levels) {
        levels[site] += 1
        break
      }
    }
  }
}
