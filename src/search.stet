// Finds the cheapest masts by branch and bound. It splits a site's range of levels in two, and
// drops a half once its lower bound shows that nothing in it beats the best plan so far.
import ./bound { Bound, lower_bound }
import ./problem { Problem, Range, sections_at }
import ./survey { Survey }

// The plans whose levels are in these ranges. None of them costs less than `least_cost`.
data Branch { ranges: List<Range>, least_cost: Int }

type Search { problem: Problem, best: List<Int>, best_cost: Int }

pub data Outcome {
  // The sections in each site's mast, or none if the site isn't built.
  masts: List<Size?>,
  // No plan costs less than this. It's the masts' own cost unless the search was stopped.
  least_cost: Int,
}

// However soon it's stopped, the masts connect every school that can be connected.
pub fn cheapest_masts(survey: Survey, should_stop: fn() -> Bool) -> Outcome {
  problem = Problem(survey)
  bound = lower_bound(problem, problem.ranges) else panic("only reachable schools are required")
  var branches: List<Branch> = [Branch { ranges: problem.ranges, least_cost: bound.cost }]
  var search = Search { best: bound.levels, best_cost: problem.cost(bound.levels), problem }
  search.adopt(bound.levels)
  while not should_stop() and branches.pop() is some(branch) {
    branches.append(search.explore(branch))
  }

  var least_cost = search.best_cost
  for branch in branches { least_cost = min(least_cost, branch.least_cost) }

  Outcome { masts: search.best.map(sections_at), least_cost }
}

fn Search.adopt(edit self, take levels: List<Int>) {
  @problem.trim(edit levels)
  @best_cost = @problem.cost(levels)
  @best = levels
}

// Returns the parts of the branch that may still hold a cheaper plan.
fn Search.explore(edit self, take branch: Branch) -> List<Branch> {
  if branch.least_cost >= @best_cost { return [] }
  bound = lower_bound(@problem, branch.ranges) else return []
  if @problem.cost(bound.levels) < @best_cost { @adopt(bound.levels) }
  if bound.cost >= @best_cost { return [] }

  branch.least_cost = max(branch.least_cost, bound.cost)
  for site, edit range in branch.ranges {
    while bound.cost + bound.unpaid[site][range.high] >= @best_cost { range.high -= 1 }
  }

  split(@problem, branch, bound)
}

// Splits at the site where the bound raised the mast by the most money, halfway up that rise.
fn split(problem: Problem, branch: Branch, bound: Bound) -> List<Branch> {
  rises = List.filled_by(branch.ranges.size, site => {
    costs = problem.nodes[site].costs
    costs[bound.levels[site]] - costs[branch.ranges[site].low]
  })

  site = rises.find_max_by(rise => rise) else panic("a survey has a site")
  middle = (branch.ranges[site].low + bound.levels[site]) / 2
  var lower = branch, upper = branch
  lower.ranges[site].high = middle
  upper.ranges[site].low = middle + 1
  [upper, lower]
}
