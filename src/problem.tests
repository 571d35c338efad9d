import ./samples { random_survey, sample_link, sample_site, sample_survey, with_hop_limits }

test "a link becomes the levels that each end needs of the other" {
  sites = [sample_site("Town", :source), sample_site("Hilltop", :relay, 6, setup_cost: 50)]
  problem = Problem(sample_survey(sites, [sample_link(0, 1, needs_m: 6)]))
  expect problem.ranges == [Range { low: 1, high: 5 }, Range { low: 0, high: 3 }]
  expect problem.nodes[0].arcs == [Arc { to: 1, needs: [4, 4, 4, 3, 2, 1] }]

  // With two sites, a rupee adds 3 and the relay adds 1.
  expect problem.nodes[1]
    == Node { costs: [0, 151, 3151, 6751], arcs: [Arc { to: 0, needs: [6, 5, 4, 3] }] }
}

fn passes_recheck(hills: Survey, levels: [Int]) -> Bool {
  _ = plan.recheck(hills, levels.map(sections_at)) catch _ { return false }
  true
}

test "trimmed masts pass the recheck, and wouldn't if any were lower" (seed: u64) {
  unlimited = random_survey(seed, 8)
  hills = each(unlimited, with_hop_limits(unlimited, seed, 4))
  problem = Problem(hills)
  var levels = problem.ranges.map(range => range.high)
  problem.trim(edit levels)
  expect passes_recheck(hills, levels)
  for site, level in levels {
    if level == 0 { continue }
    var lowered = copy levels
    lowered[site] -= 1
    expect not passes_recheck(hills, lowered)
  }
}
