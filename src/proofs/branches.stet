part of branches

spec fn Branch.holds(self, problem: Problem, rival: Rival) -> Bool {
  are_within(rival.levels, @ranges) and @least_cost <= problem.total(rival.levels)
}

spec fn Search.is_beaten_by(self, rival: Rival) -> Bool {
  @problem.admits(rival, @problem.ranges) and @problem.total(rival.levels) < @best_cost
}

spec fn Search.is_for(self, problem: Problem) -> Bool {
  identical(@problem, problem) and are_within(@best, problem.ranges)
}

spec fn Search.follows(self, before: Search) -> Bool {
  identical(@problem, before.problem)
    and @best_cost <= before.best_cost
    and (@best == before.best or are_within(@best, @problem.ranges))
}

// Every plan that's cheaper than the best so far is still in some branch.
spec fn Search.has_lost_nothing(self, branches: [Branch]) -> Bool {
  every rival: Rival {
    if @is_beaten_by(rival) {
      any branch in branches { branch.holds(@problem, rival) }
    }
  }
}

spec fn Search.keeps_rivals(self, branch: Branch, parts: [Branch]) -> Bool {
  every rival: Rival {
    if @is_beaten_by(rival) and branch.holds(@problem, rival) {
      any part in parts { part.holds(@problem, rival) }
    }
  }
}

spec fn are_too_dear(bound: Bound, site: Int, above: Int, high: Int, cost: Int) -> Bool {
  every level in above + 1..=high {
    0 <= site < bound.unpaid.size
      and 0 <= level < bound.unpaid[site].size
      and bound.cost + bound.unpaid[site][level] >= cost
  }
}
