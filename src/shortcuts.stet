// The exits that a limit on hops adds.
//
// A required site that's too far from the source leads an island too, even if it's connected. Every
// plan brings it within its limit, so every plan has a shortcut: a link that takes some site nearer
// to that leader than the masts that are paid for do, on a route that could be short enough.
part of bound

// A leader's limit, and two counts of hops for each site.
type Reach {
  limit: Int,
  // These are with the masts that are paid for.
  from_leader: List<Int>,
  // These are with the tallest masts, so no plan has fewer.
  from_source: List<Int>,
}

fn Reach.is_on_the_way(self, site: Size) -> Bool {
  @from_leader[site] + @from_source[site] <= @limit
}

fn Reach.is_shortcut(self, site: Size, arc: Arc) -> Bool {
  hops = @from_leader[site] + 1
  hops < @from_leader[arc.to] and hops + @from_source[arc.to] <= @limit
}

// Returns none once these levels bring the leader within its limit.
fn find_shortcuts(
  problem: Problem,
  ranges: [Range],
  levels: [Int],
  from_source: [Int],
  leader: Size,
) -> List<Exit>? {
  proved require problem.contains(ranges), are_within(levels, ranges)
  proved require needs_route(problem, ranges, leader)
  proved require problem.max_hops[leader] is none or problem.has_no_fewer_hops(ranges, from_source)
  claim if result is some(exits) { are_ways_out(exits, problem, ranges, levels) }

  limit = try problem.max_hops[leader]
  reach = Reach { limit, from_leader: problem.hops_from(leader, levels), from_source }
  if reach.from_leader[problem.source] <= limit { return none }

  needs = reach.far_end_needs(problem, levels)
  var exits = List<Exit>()
  for site, range in ranges {
    invariant every exit in exits { exit.site < site }
    invariant every done in 0..site { reach.has_exit(problem, ranges, needs, exits, done) }

    level = reach.exit_level(problem, ranges, levels, needs, site)
    if level <= range.high { exits.push(Exit { site, level }) }
  }

  proof every_rival_cuts_short(problem, ranges, reach, needs, exits, leader)
  exits
}

// The least level at which each site would be the far end of a shortcut, if no other mast went up.
fn Reach.far_end_needs(self, problem: Problem, levels: [Int]) -> List<Int> {
  proved require levels.size == problem.nodes.size
  proved require every level in levels { level < unseen }
  proved require every site, node in problem.nodes {
    every arc in node.arcs { is_counted(arc, site, levels, @from_leader) }
  }

  claim @are_far_end_needs(problem, levels, result)

  var needs = List.filled(levels.size, unseen)
  for site, node in problem.nodes {
    if not @is_on_the_way(site) { continue }
    for arc in node.arcs {
      if @is_shortcut(site, arc) { needs[arc.to] = min(needs[arc.to], arc.needs[levels[site]]) }
    }
  }

  needs
}

// The least level at which a site is the far end of a shortcut, or asks less of the far end of one.
fn Reach.exit_level(
  self,
  problem: Problem,
  ranges: [Range],
  levels: [Int],
  needs: [Int],
  site: Size,
) -> Int {
  proved require problem.contains(ranges), are_within(levels, ranges), site < levels.size
  proved require @are_far_end_needs(problem, levels, needs)
  claim levels[site] < result <= needs[site]
  claim every level in 0..min(result, ranges[site].high + 1) {
    @is_in_vain(problem, ranges, needs, site, level)
  }

  if not @is_on_the_way(site) { return needs[site] }
  for level in levels[site] + 1..min(needs[site], ranges[site].high + 1) {
    if problem.nodes[site].arcs.any(
      arc => @is_shortcut(site, arc) and brings_nearer(arc, level, ranges, needs)
    ) {
      return level
    }
  }

  needs[site]
}
