import ./problem { rupee_weight }
import ./samples { random_survey, sample_link, sample_site, sample_survey, with_hop_limits }

fn all_choices(ranges: [Range]) -> List<List<Int>> {
  var choices: List<List<Int>> = [[]]
  for range in ranges {
    choices = choices.flat_map(
      start => List.filled_by(range.high - range.low + 1, step => start + [range.low + step])
    )
  }

  choices
}

test "no plan costs less than the bound and what's unpaid on its masts" (seed: u64) {
  hills = random_survey(seed, 5)
  problem = Problem(each(hills, with_hop_limits(hills, seed, 3)))
  bound = lower_bound(problem, problem.ranges) else panic("the tallest masts connect")
  expect problem.connects(bound.levels)
  for levels in all_choices(problem.ranges) {
    if not problem.connects(levels) { continue }
    unpaid = List.filled_by(levels.size, site => bound.unpaid[site][levels[site]])
    expect unpaid.all(amount => amount >= 0) and problem.cost(levels) >= bound.cost + unpaid.sum()
  }
}

test "narrower ranges raise the bound, until there's no plan" {
  sites = [sample_site("Town", :source), sample_site("School", :school)]
  hills = sample_survey(sites, [sample_link(0, 1, needs_m: 6)])
  problem = Problem(hills)
  bare = Range { low: 1, high: 1 }
  expect lower_bound(problem, [bare, Range { low: 1, high: 5 }])?.cost == 5200 * rupee_weight(hills)
  expect lower_bound(problem, [bare, Range { low: 1, high: 4 }]) is none
}

test "nothing is paid toward a mast that would lead nowhere" {
  sites = [
    sample_site("Town", :source),
    sample_site("Hilltop", :relay, setup_cost: 1500),
    sample_site("School", :school),
  ]
  hills = sample_survey(sites, [sample_link(0, 1, needs_m: 0), sample_link(1, 2, needs_m: 0)])
  problem = Problem(hills)
  bound = lower_bound(problem, problem.ranges) else panic("the relay connects the school")
  expect bound.cost == 1500 * rupee_weight(hills) + 1 and bound.levels == [1, 1, 1]
}
