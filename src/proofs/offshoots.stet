part of problem

spec fn are_distinct_sites(sites: [Size], count: Int) -> Bool {
  every index, site in sites {
    site < count and every earlier in 0..index { sites[earlier] != site }
  }
}

spec fn is_renumbered(arc: Arc, members: [Size], kept: Arc) -> Bool {
  kept.to < members.size and members[kept.to] == arc.to and kept.needs == arc.needs
}

spec fn are_arcs_among(arcs: [Arc], members: [Size], kept: [Arc]) -> Bool {
  (every each in kept {
    any arc in arcs { is_renumbered(arc, members, each) }
  })
    and every arc in arcs {
      if is_among(members, arc.to) {
        any each in kept { is_renumbered(arc, members, each) }
      }
    }
}

spec fn Problem.are_nodes_among(self, members: [Size], feeder: Int, nodes: [Node]) -> Bool {
  nodes.size == members.size and every index, site in members {
    site < @nodes.size
      and are_arcs_among(@nodes[site].arcs, members, nodes[index].arcs)
      and nodes[index].costs.size == @nodes[site].costs.size
      and every level, cost in nodes[index].costs {
        cost == if site == feeder { 0 } else { @nodes[site].costs[level] }
      }
  }
}

proof fn stay_two_way(problem: Problem, members: [Size], feeder: Int, nodes: [Node]) {
  require are_distinct_sites(members, problem.nodes.size)
  require problem.are_nodes_among(members, feeder, nodes)
  claim are_two_way(nodes)
}

spec fn Problem.is_alone(
  self,
  whole: Problem,
  offshoot: Offshoot,
  highest: Int,
  hops: Int,
) -> Bool {
  Offshoot { feeder, sites } = offshoot
  @source == sites.size
    and whole.are_nodes_among(sites + [feeder], feeder, @nodes)
    and @ranges[@source] == Range { low: 1, high: highest }
    and every index, site in sites {
      @ranges[index] == whole.ranges[site]
        and if @max_hops[index] is some(limit) {
          whole.max_hops[site] is some(was) and limit == was - hops
        } else {
          true
        }
    }
}

// A plan's masts in an offshoot, with the feeder built, and `hops` fewer to every site.
spec fn Rival.within(self, offshoot: Offshoot, hops: Int) -> Rival {
  members = offshoot.sites + [offshoot.feeder]
  Rival {
    levels: members.map(
      site => max(@levels.get(site) else 0, if site == offshoot.feeder { 1 } else { 0 })
    ),
    depths: members.map(site => (@depths.get(site) else 0) - hops),
  }
}

proof fn offshoot_loses_nothing(
  whole: Problem,
  offshoot: Offshoot,
  highest: Int,
  hops: [Int],
  alone: Problem,
  rival: Rival,
) {
  require whole.has_offshoot(offshoot), whole.has_no_fewer_hops(whole.ranges, hops)
  require offshoot.feeder < hops.size,
    alone.is_alone(whole, offshoot, highest, hops[offshoot.feeder])
  require whole.admits(rival, whole.ranges), rival.levels[offshoot.feeder] <= highest
  claim alone.admits(rival.within(offshoot, hops[offshoot.feeder]), alone.ranges)
  claim alone.total(rival.within(offshoot, hops[offshoot.feeder]).levels)
    == whole.cost_of_sites(rival.levels, offshoot.sites)

  part = rival.within(offshoot, hops[offshoot.feeder])
  prove every site in offshoot.sites { rival.is_behind(site, offshoot.feeder) } by {
    route_passes_feeder(whole, offshoot, rival, site)
  }

  prove rival.is_no_nearer(offshoot.feeder, hops)
  prove every index, site in offshoot.sites {
    alone.cost_at(part.levels, index) == whole.cost_at(rival.levels, site)
  }
}
