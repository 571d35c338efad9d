// A cost that no plan can beat, found by dual ascent.
//
// A group of sites that holds a required site but not the source is an island. Every plan takes one
// of the island's exits: it raises a mast on the island far enough to help, or one outside to meet
// it. So the price of the cheapest exit can be added to the bound, as long as it's then counted as
// paid toward every one of those exits, so that no rupee is counted twice. A mast goes up once it's
// paid for, and islands merge until there are none.
part shortcuts, proofs/bound, proofs/shortcuts

import ./problem { Arc, Cost, Problem, Range, Rival, are_within, is_counted }

pub data Bound {
  cost: Cost,
  // The masts that were paid for. They connect every required site, but seldom at the least cost.
  levels: List<Int>,
  // A plan with a site at some level costs at least `cost + unpaid[site][level]`.
  unpaid: List<List<Cost>>,
}

// A plan takes this exit if the site is at this level or higher.
data Exit { site: Size, level: Int }

// Each required site leads an island at first. One with a limit on hops leads a second, which lasts
// until it's within its limit.
data Island { exit_count: Size, leader: Size, is_for_hops: Bool }

pub spec fn Bound.unpaid_at(self, levels: [Int], site: Int) -> Int {
  if 0 <= site < min(levels.size, @unpaid.size) {
    @unpaid[site].get(levels[site]) else 0
  } else {
    0
  }
}

// Returns none if no levels in these ranges connect every required site within its limit.
pub fn lower_bound(problem: Problem, ranges: [Range]) -> Bound? {
  require problem.contains(ranges)
  claim if result is some(bound) { are_within(bound.levels, ranges) }
  claim if result is none {
    every rival: Rival { not problem.admits(rival, ranges) }
  }

  claim every rival: Rival {
    if result is some(bound) and problem.admits(rival, ranges) {
      total = problem.total(rival.levels)
      bound.cost <= total and every site in 0..ranges.size {
        bound.cost + bound.unpaid_at(rival.levels, site) <= total
      }
    }
  } by {
    if result is some(found) { each_share_is_covered(problem, ranges, found, rival) }
  }

  var bound = nothing_paid(problem, ranges)
  var explorer = Explorer {
    is_leader: ranges.map(range => range.is_required()),
    needs: List.filled(ranges.size, unseen),
  }

  // Taking the island with the fewest exits first uses up the least, which gives a higher bound.
  var islands = Heap<Island>()
  for site, range in ranges {
    if range.is_required() and site != problem.source {
      islands.push(Island { exit_count: 0, leader: site, is_for_hops: false }, comes_first)
      if problem.max_hops[site] is not none {
        islands.push(Island { exit_count: 0, leader: site, is_for_hops: true }, comes_first)
      }
    }
  }

  from_source = if problem.max_hops.any(limit => limit is not none) {
    problem.fewest_hops(ranges)
  } else {
    List<Int>()
  }

  while islands.pop(comes_first) is some(island) {
    invariant every each in islands.items() { needs_route(problem, ranges, each.leader) }

    // Every plan costs at least what's been paid, plus what's still unpaid on its own masts.
    invariant explorer.is_ready(problem) and bound.fits(ranges) and bound.is_true(problem, ranges)

    found = if island.is_for_hops {
      find_shortcuts(problem, ranges, bound.levels, from_source, island.leader)
    } else {
      explorer.find_exits(problem, ranges, bound.levels, island.leader)
    }

    exits = found else continue
    has_lost_turn = islands.peek() is some(next) and next.exit_count < exits.size
    if not has_lost_turn {
      price = try bound.least_price(exits)
      spec before = bound
      bound.pay(exits, price)
      proof paying_keeps_true(problem, ranges, before, bound, exits, price)
    }

    islands.push(Island { ..island, exit_count: exits.size }, comes_first)
  }

  bound
}

fn comes_first(first: Island, second: Island) -> Bool {
  first.exit_count < second.exit_count
    or (first.exit_count == second.exit_count and first.leader < second.leader)
}

fn nothing_paid(problem: Problem, ranges: [Range]) -> Bound {
  proved require problem.contains(ranges)
  claim result.fits(ranges)
  claim result.is_true(problem, ranges) by { starts_true(problem, ranges, result) }

  levels = ranges.map(range => range.low)
  unpaid = List.filled_by(ranges.size, site => {
    costs = problem.nodes[site].costs
    costs[..=ranges[site].high].map(cost => cost - costs[levels[site]])
  })

  Bound { cost: problem.cost(levels), levels, unpaid }
}

fn Bound.least_price(self, exits: [Exit]) -> Cost? {
  claim if result is some(price) { @is_least_price(exits, price) } else { exits.size == 0 }

  exits.map(exit => @price_of(exit)).min()
}

fn Bound.price_of(self, exit: Exit) -> Cost {
  claim @is_owed(exit, result) and @is_some_price(exit, result)

  @unpaid[exit.site][exit.level..].min() else panic("an exit is within its site's range")
}

fn Bound.pay(edit self, exits: [Exit], price: Cost) {
  proved require are_distinct(exits), @levels.size == @unpaid.size
  claim @has_paid(old self, exits, price)

  @cost += price
  for exit in exits { @pay_toward(exit, price) }
}

fn Bound.pay_toward(edit self, exit: Exit, price: Cost) {
  proved require @levels.size == @unpaid.size
  claim @has_paid_toward(old self, exit, price)

  edit unpaid = @unpaid[exit.site]
  spec owed = unpaid
  for level in exit.level..unpaid.size {
    invariant unpaid.size == owed.size and every each, amount in owed {
      unpaid[each] == amount - if exit.level <= each < level { price } else { 0 }
    }

    unpaid[level] -= price
    if unpaid[level] == 0 { @levels[exit.site] = level }
  }
}

const unseen = Int.max_value()
const on_island = 0

type Explorer {
  // One site stands for each island, and the source stands for all that's connected.
  is_leader: List<Bool>,
  // The least level at which each site would meet the island. It's all `unseen` between calls, and
  // is kept so that a small island doesn't cost a pass over every site.
  needs: List<Int>,
}

// Returns none if the leader has retired, because its island has met the source or been taken over.
fn Explorer.find_exits(
  edit self,
  problem: Problem,
  ranges: [Range],
  levels: [Int],
  leader: Size,
) -> List<Exit>? {
  proved require @is_ready(problem), problem.contains(ranges), are_within(levels, ranges)
  proved require needs_route(problem, ranges, leader)
  claim @is_ready(problem)
  claim if result is some(exits) { are_ways_out(exits, problem, ranges, levels) }

  if not @is_leader[leader] { return none }
  seen = @explore(problem, ranges, levels, leader)
  if not @is_leader[leader] {
    _ = take_exits(edit @needs, seen, ranges, levels)
    return none
  }

  spec needs = @needs
  raised = raised_in_vain(problem, ranges, levels, @needs, seen)
  exits = take_exits(edit @needs, seen, ranges, raised)
  proof every_rival_exits(problem, ranges, raised, needs, leader, exits)
  exits
}

// Raises each mast on the island for as long as that brings no other site any nearer. Those levels
// aren't exits, and paying toward them would use up money that another island could count.
fn raised_in_vain(
  problem: Problem,
  ranges: [Range],
  levels: [Int],
  needs: [Int],
  seen: [Size],
) -> List<Int> {
  proved require problem.contains(ranges), are_within(levels, ranges), needs.size == levels.size
  claim is_raised_in_vain(problem, ranges, levels, needs, result)

  var raised = copy levels
  for site in seen {
    if needs[site] != on_island { continue }
    while raised[site] < ranges[site].high
        and not problem.nodes[site].arcs.any(
          arc => brings_nearer(arc, raised[site] + 1, ranges, needs)
        ) {
      raised[site] += 1
    }
  }

  raised
}

// Whether, from this level, the arc asks less of the site at its other end than the island does.
fn brings_nearer(arc: Arc, level: Int, ranges: [Range], needs: [Int]) -> Bool {
  need = arc.needs[level]
  need <= ranges[arc.to].high and need < needs[arc.to]
}

// Fills in `needs` around the leader's island, and returns the sites that it changed.
fn Explorer.explore(
  edit self,
  problem: Problem,
  ranges: [Range],
  levels: [Int],
  leader: Size,
) -> List<Size> {
  proved require @is_ready(problem), problem.contains(ranges), are_within(levels, ranges)
  proved require needs_route(problem, ranges, leader)
  claim @is_leader.get(problem.source) == true and are_marks(@needs, levels, result)
  claim @needs[leader] == on_island
  claim if @is_leader.get(leader) == true {
    is_explored_except(problem, ranges, levels, @needs, [], -1)
  }

  var seen: List<Size> = [leader], pending: List<Size> = [leader]
  seen.reserve(levels.size)
  @needs[leader] = on_island
  while pending.pop() is some(site) {
    invariant is_explored_except(problem, ranges, levels, @needs, pending, -1)

    if site == problem.source {
      @is_leader[leader] = false
      break
    }

    // The island that has just grown takes over the ones that it meets, and so keeps its turn. That
    // pays for a line from one end, and not from its middle, where one price covers two hops.
    if site != leader { @is_leader[site] = false }

    for index, arc in problem.nodes[site].arcs {
      invariant is_explored_except(problem, ranges, levels, @needs, pending, site)
      invariant every done in 0..index {
        is_followed(problem.nodes[site].arcs[done], levels[site], ranges, @needs)
      }

      if not brings_nearer(arc, levels[site], ranges, @needs) { continue }
      need = arc.needs[levels[site]]
      if @needs[arc.to] == unseen { seen.push(arc.to) }
      if need > levels[arc.to] {
        @needs[arc.to] = need
      } else {
        @needs[arc.to] = on_island
        pending.push(arc.to)
      }
    }
  }

  seen
}

// This leaves every site unseen again.
fn take_exits(edit needs: List<Int>, seen: [Size], ranges: [Range], levels: [Int]) -> List<Exit> {
  proved require are_marks(needs, levels, seen), ranges.size == levels.size
  proved require every range in ranges { range.high < unseen }
  claim needs.size == levels.size and every need in needs { need == unseen }
  claim are_distinct(result) and are_above(result, levels)
  claim every site in 0..needs.size {
    is_listed(result, site, max((old needs)[site], levels[site] + 1), ranges[site])
  }

  var exits = List<Exit>()
  exits.reserve(seen.size)
  for site in seen {
    invariant every exit in exits { needs[exit.site] == unseen }
    invariant every each, need in old needs {
      needs[each] == need
        or (needs[each] == unseen
          and is_listed(exits, each, max(need, levels[each] + 1), ranges[each]))
    }

    level = max(replace(edit needs[site], unseen), levels[site] + 1)
    if level <= ranges[site].high { exits.push(Exit { site, level }) }
  }

  exits
}
