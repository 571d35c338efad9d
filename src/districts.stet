// Finds the districts that can be searched apart, and makes a small problem of each.
//
// Those are the ones whose feeder is the source, or is on a line from it. Such a feeder is the same
// number of hops from the source in every plan, so only its mast matters to its district.
part of problem

// The districts that have loops in them, with any sites that lie beyond those.
pub fn Problem.districts(self) -> List<District> {
  var found = List<District>(), feeders: List<Size> = [@source]
  var is_taken = @ranges.map(range => not range.is_in_play())
  is_taken[@source] = true
  while feeders.pop() is some(feeder) {
    for arc in @nodes[feeder].arcs {
      if is_taken[arc.to] { continue }
      sites = @sites_joined_to(arc.to, is_taken)
      if sites[1..].any(site => @nodes[site].arcs.any(back => back.to == feeder)) {
        for site in sites { is_taken[site] = true }
        found.push(District { feeder, sites })
      } else {
        is_taken[arc.to] = true
        feeders.push(arc.to)
      }
    }
  }

  found
}

// `start`, and then the sites that it can reach without passing one that's taken.
fn Problem.sites_joined_to(self, start: Size, take is_taken: List<Bool>) -> List<Size> {
  var sites: List<Size> = [start], visited = 0
  is_taken[start] = true
  while visited < sites.size {
    for arc in @nodes[sites[visited]].arcs {
      if not replace(edit is_taken[arc.to], true) { sites.push(arc.to) }
    }

    visited += 1
  }

  sites
}

// The district's sites in their order, and then its feeder as the source, whose mast is free up to
// the level `highest`.
pub fn Problem.district_alone(self, district: District, highest: Int) -> Problem {
  proved require @has_district(district), 1 <= highest <= @ranges[district.feeder].high
  claim result.source == district.sites.size

  // No plan is lost, unless its feeder is higher than that.
  claim every rival: Rival {
    if @admits(rival, @ranges) and rival.levels[district.feeder] <= highest {
      any part: Rival {
        result.admits(part, result.ranges)
          and result.total(part.levels) == @cost_of_sites(rival.levels, district.sites)
      }
    }
  } by {
    district_loses_nothing(self, district, highest, @fewest_hops(@ranges), result, rival)
  }

  District { feeder, sites } = district
  members = sites + [feeder]
  hops = @fewest_hops(@ranges)[feeder]
  Problem {
    source: sites.size,
    nodes: @nodes_among(members, feeder),
    ranges: members.map(site => if site == feeder {
      Range { low: 1, high: highest }
    } else {
      @ranges[site]
    }),
    max_hops: members.map(
      site => limit_to_keep(@max_hops[site].map(limit => limit - hops), members.size)
    ),
  }
}

// These sites' nodes, numbered by their places in the list. The feeder's costs nothing.
fn Problem.nodes_among(self, members: [Size], feeder: Size) -> List<Node> {
  proved require are_distinct_sites(members, @nodes.size)
  claim @are_nodes_among(members, feeder, result)
  claim are_two_way(result) by { stay_two_way(self, members, feeder, result) }

  members.map(site => Node {
    costs: @nodes[site].costs.map(cost => if site == feeder { 0 } else { cost }),
    arcs: arcs_among(@nodes[site].arcs, members),
  })
}

fn arcs_among(arcs: [Arc], members: [Size]) -> List<Arc> {
  claim are_arcs_among(arcs, members, result)

  arcs.filter_map(arc => Arc { to: try members.find(arc.to), needs: arc.needs })
}
