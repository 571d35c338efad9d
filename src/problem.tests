import ./plan
import ./samples {
  random_survey, sample_link, sample_site, sample_survey, with_hop_limits, with_standing_masts,
}

test "a link becomes the levels that each end needs of the other" {
  sites = [sample_site("Town", :source), sample_site("Hilltop", :relay, 6, setup_cost: 50)]
  problem = Problem(sample_survey(sites, [sample_link(0, 1, needs_m: 6)]))
  expect problem.ranges == [Range { low: 1, high: 5 }, Range { low: 0, high: 3 }]
  expect problem.nodes[0].arcs == [Arc { to: 1, needs: [4, 4, 4, 3, 2, 1] }]

  // With two sites, a rupee adds 3 and the relay adds 1.
  expect problem.nodes[1]
    == Node { costs: [0, 151, 3151, 6751], arcs: [Arc { to: 0, needs: [6, 5, 4, 3] }] }
}

test "a site's levels start from its standing mast" {
  sites = [
    Site { ..sample_site("Town", :source), standing_sections: 1 },
    Site { ..sample_site("Hilltop", :relay, 9, setup_cost: 50), standing_sections: 2 },
  ]
  hills = sample_survey(sites, [sample_link(0, 1, needs_m: 6)])
  problem = Problem(hills)
  expect problem.ranges == [Range { low: 1, high: 4 }, Range { low: 0, high: 2 }]
  expect problem.nodes[0].arcs == [Arc { to: 1, needs: [3, 2, 1, 1, 1] }]
  expect problem.nodes[1] == Node { costs: [0, 151, 4351], arcs: [Arc { to: 0, needs: [5, 2, 1] }] }
  expect masts_at(hills, [1, 2]) == [1, 3] and masts_at(hills, [4, 0]) == [4, none]
}

fn passes_recheck(hills: Survey, levels: [Int]) -> Bool {
  _ = plan.recheck(hills, masts_at(hills, levels)) catch _ { return false }
  true
}

test "trimmed masts pass the recheck, and wouldn't if any were lower" (seed: u64) {
  unlimited = random_survey(seed, 8)
  hills = each(unlimited, with_hop_limits(unlimited, seed, 4), with_standing_masts(unlimited, seed))
  problem = Problem(hills)
  var levels = problem.ranges.map(range => range.high)
  problem.trim(edit levels)
  expect passes_recheck(hills, levels)
  for site, level in levels {
    if level == 0 { continue }
    var lowered = copy levels
    lowered[site] -= 1
    expect not passes_recheck(hills, lowered)
  }
}
