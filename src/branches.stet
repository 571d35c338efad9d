// Finds a problem's cheapest levels by branch and bound. It splits a site's range of levels in two,
// and drops a half once its lower bound shows that nothing in it beats the best plan so far.
//
// On a large network that can take too long to reach the good plans. So it takes turns with small
// searches, each of which replans a few neighbouring sites and leaves the rest as they are.
part proofs/branches

import ./bound { Bound, lower_bound }
import ./problem { Cost, Problem, Range, Rival, are_within }

const neighbourhood_growth = 6

// The plans whose levels are in these ranges. None of them costs less than `least_cost`.
data Branch { ranges: List<Range>, least_cost: Cost }

type Search { problem: Problem, best: List<Int>, best_cost: Cost }

// The best levels that a search found, what they cost, and a cost that no levels can beat.
pub data Found { levels: List<Int>, cost: Cost, least_cost: Cost }

// This is only false if the search was stopped.
pub fn Found.is_known_cheapest(self) -> Bool { @cost == @least_cost }

pub fn cheapest_levels(take problem: Problem, should_stop: fn() -> Bool) -> Found {
  claim are_within(result.levels, (old problem).ranges)
  claim (old problem).costs_at_least(result.least_cost)

  site_count = problem.ranges.count(range => range.is_in_play())
  spec whole = problem
  bound = lower_bound(problem, problem.ranges) else panic("a required site can be reached")
  var branches: List<Branch> = [Branch { ranges: problem.ranges, least_cost: bound.cost }]
  var search = Search { best: bound.levels, best_cost: problem.cost(bound.levels), problem }
  search.adopt(bound.levels)

  var size = neighbourhood_growth
  while size < site_count and not branches.is_empty() and not should_stop() {
    invariant search.is_for(whole) and search.has_lost_nothing(branches)

    steps = search.replan_neighbourhoods(size, should_stop)

    // A step over the whole network is slower in proportion, so this shares the time about evenly.
    _ = search.run(edit branches, steps * size / site_count, should_stop)
    size += neighbourhood_growth
  }

  _ = search.run(edit branches, Int.max_value(), should_stop)

  var least_cost = search.best_cost
  for index, branch in branches {
    invariant least_cost <= search.best_cost
    invariant every done in 0..index { least_cost <= branches[done].least_cost }

    least_cost = min(least_cost, branch.least_cost)
  }

  Found { levels: search.best, cost: search.best_cost, least_cost }
}

// Explores branches, the last one first, and returns how many it explored.
fn Search.run(
  edit self,
  edit branches: List<Branch>,
  most_steps: Int,
  should_stop: fn() -> Bool,
) -> Int {
  claim @follows(old self)
  claim if (old self).has_lost_nothing(old branches) { @has_lost_nothing(branches) }

  var steps = 0
  while steps < most_steps and not should_stop() and branches.pop() is some(branch) {
    // A plan only leaves the branches once the best so far is at least as cheap.
    invariant if (old self).has_lost_nothing(old branches) { @has_lost_nothing(branches) }

    branches.append(@explore(branch))
    steps += 1
  }

  steps
}

// Replans the neighbourhood of each site in turn, and returns how many branches that explored.
fn Search.replan_neighbourhoods(edit self, size: Int, should_stop: fn() -> Bool) -> Int {
  claim @follows(old self)

  var steps = 0
  for centre in 0..@best.size {
    if not @problem.is_in_play(centre) { continue }
    var ranges = @best.map(level => Range { low: level, high: level })
    for site in neighbourhood(@problem, centre, size) { ranges[site] = @problem.ranges[site] }
    var branches: List<Branch> = [Branch { ranges, least_cost: 0 }]
    steps += @run(edit branches, size * size, should_stop)
  }

  steps
}

// Up to `size` sites, those with the fewest links between them and the centre.
fn neighbourhood(problem: Problem, centre: Size, size: Int) -> List<Size> {
  var sites: List<Size> = [centre], visited = 0
  while visited < sites.size {
    for arc in problem.nodes[sites[visited]].arcs {
      if sites.size == size { return sites }
      if problem.is_in_play(arc.to) { sites.push_unique(arc.to) }
    }

    visited += 1
  }

  sites
}

fn Search.adopt(edit self, take levels: List<Int>) {
  proved require are_within(levels, @problem.ranges)
  claim @is_for(old @problem) and @best_cost <= @problem.total(old levels)

  @problem.trim(edit levels)
  @best_cost = @problem.cost(levels)
  @best = levels
}

// Returns the parts of the branch that may still hold a cheaper plan.
fn Search.explore(edit self, take branch: Branch) -> List<Branch> {
  claim @follows(old self)
  claim @keeps_rivals(old branch, result)

  spec whole = branch
  if branch.least_cost >= @best_cost { return [] }
  bound = lower_bound(@problem, branch.ranges) else return []
  if @problem.cost(bound.levels) < @best_cost { @adopt(bound.levels) }
  if bound.cost >= @best_cost { return [] }

  branch.least_cost = max(branch.least_cost, bound.cost)
  for site, edit range in branch.ranges {
    invariant every each, was in whole.ranges {
      branch.ranges[each].low == was.low
        and are_too_dear(bound, each, branch.ranges[each].high, was.high, @best_cost)
    }

    range.high = highest_under(bound, site, range.high, @best_cost)
  }

  split(@problem, branch, bound)
}

// The highest level, up to `high`, at which a site could be in a plan that costs less than `cost`.
fn highest_under(bound: Bound, site: Size, high: Int, cost: Cost) -> Int {
  claim are_too_dear(bound, site, result, high, cost)

  var level = high
  while bound.cost + bound.unpaid[site][level] >= cost { level -= 1 }

  level
}

// Splits at the site where the bound raised the mast by the most money, halfway up that rise.
fn split(problem: Problem, branch: Branch, bound: Bound) -> List<Branch> {
  claim every rival: Rival {
    if branch.holds(problem, rival) {
      any part in result { part.holds(problem, rival) }
    }
  }

  rises = List.filled_by(branch.ranges.size, site => {
    costs = problem.nodes[site].costs
    costs[bound.levels[site]] - costs[branch.ranges[site].low]
  })

  site = rises.find_max_by(rise => rise) else panic("a survey has a site")
  middle = (branch.ranges[site].low + bound.levels[site]) / 2
  var lower = branch, upper = branch
  lower.ranges[site].high = middle
  upper.ranges[site].low = middle + 1
  [upper, lower]
}
