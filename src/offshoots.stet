// Groups of sites that every route reaches through one other site, their feeder. One can be made
// into a small problem of its own.
part of problem

// Sites that link only to each other and to their feeder. A spur is an offshoot of one site, and a
// district is one that forms a loop with its feeder.
pub data Offshoot { feeder: Size, sites: List<Size> }

pub fn Problem.has_offshoot(self, offshoot: Offshoot) -> Bool {
  Offshoot { feeder, sites } = offshoot
  feeder < @nodes.size and @is_in_play(feeder) and every index, site in sites {
    site < @nodes.size
      and site != feeder
      and site != @source
      and (every earlier in 0..index { sites[earlier] != site })
      and @nodes[site].arcs.all(arc => {
        arc.to == feeder or not @is_in_play(arc.to) or sites.has(arc.to)
      })
  }
}

// The offshoot's sites in their order, and then its feeder as the source, whose mast is free up to
// the level `highest`.
pub fn Problem.offshoot_alone(self, offshoot: Offshoot, highest: Int) -> Problem {
  proved require @has_offshoot(offshoot), 1 <= highest <= @ranges[offshoot.feeder].high
  claim result.source == offshoot.sites.size

  // No plan is lost, unless its feeder is higher than that.
  claim every rival: Rival {
    if @admits(rival, @ranges) and rival.levels[offshoot.feeder] <= highest {
      any part: Rival {
        result.admits(part, result.ranges)
          and result.total(part.levels) == @cost_of_sites(rival.levels, offshoot.sites)
      }
    }
  } by {
    offshoot_loses_nothing(self, offshoot, highest, @fewest_hops(@ranges), result, rival)
  }

  Offshoot { feeder, sites } = offshoot
  members = sites + [feeder]
  hops = @fewest_hops(@ranges)[feeder]
  Problem {
    source: sites.size,
    nodes: @nodes_among(members, feeder),
    ranges: members.map(site => if site == feeder {
      Range { low: 1, high: highest }
    } else {
      @ranges[site]
    }),
    max_hops: members.map(
      site => limit_to_keep(@max_hops[site].map(limit => limit - hops), members.size)
    ),
  }
}

// These sites' nodes, numbered by their places in the list. The feeder's costs nothing.
fn Problem.nodes_among(self, members: [Size], feeder: Size) -> List<Node> {
  proved require are_distinct_sites(members, @nodes.size)
  claim @are_nodes_among(members, feeder, result)
  claim are_two_way(result) by { stay_two_way(self, members, feeder, result) }

  members.map(site => Node {
    costs: @nodes[site].costs.map(cost => if site == feeder { 0 } else { cost }),
    arcs: arcs_among(@nodes[site].arcs, members),
  })
}

fn arcs_among(arcs: [Arc], members: [Size]) -> List<Arc> {
  claim are_arcs_among(arcs, members, result)

  arcs.filter_map(arc => Arc { to: try members.find(arc.to), needs: arc.needs })
}
