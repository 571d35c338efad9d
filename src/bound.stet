// A cost that no plan can beat, found by dual ascent.
//
// A group of sites that holds a school but not the source is an island. Every plan takes one of the
// island's exits: it raises a mast on the island, or raises one outside far enough to meet it. So
// the price of the cheapest exit can be added to the bound, as long as it's then counted as paid
// toward every one of those exits, so that no rupee is counted twice. A mast goes up once it's paid
// for, and islands merge until there are none.
import ./problem { Problem, Range }

pub data Bound {
  cost: Int,
  // The masts that were paid for. They connect every school, though seldom at the least cost.
  levels: List<Int>,
  // A plan with a site at some level costs at least `cost + unpaid[site][level]`.
  unpaid: List<List<Int>>,
}

// A plan takes this exit if the site is at this level or higher.
data Exit { site: Size, level: Int }

data Island { exit_count: Size, leader: Size }
Island is Ordered

// Returns none if no levels in these ranges connect every school.
pub fn lower_bound(problem: Problem, ranges: [Range]) -> Bound? {
  var bound = nothing_paid(problem, ranges)
  var explorer = Explorer {
    is_leader: ranges.map(range => range.low > 0),
    needs: List.filled(ranges.size, unseen),
  }

  // Taking the island with the fewest exits first uses up the least, which gives a higher bound.
  var islands = Heap<Island>()
  for site, range in ranges {
    if range.low > 0 and site != problem.source {
      islands.push(Island { exit_count: 0, leader: site }, comes_first)
    }
  }

  while islands.pop(comes_first) is some(island) {
    exits = explorer.find_exits(problem, ranges, bound.levels, island.leader) else continue
    has_lost_turn = islands.peek() is some(next) and next.exit_count < exits.size
    if not has_lost_turn {
      price = try exits.map(exit => bound.price_of(exit)).min()
      bound.pay(exits, price)
    }

    islands.push(Island { ..island, exit_count: exits.size }, comes_first)
  }

  bound
}

fn comes_first(first: Island, second: Island) -> Bool { first < second }

fn nothing_paid(problem: Problem, ranges: [Range]) -> Bound {
  levels = ranges.map(range => range.low)
  unpaid = List.filled_by(ranges.size, site => {
    costs = problem.nodes[site].costs
    costs[..=ranges[site].high].map(cost => cost - costs[levels[site]])
  })

  Bound { cost: problem.cost(levels), levels, unpaid }
}

fn Bound.price_of(self, exit: Exit) -> Int {
  @unpaid[exit.site][exit.level..].min() else panic("an exit is within its site's range")
}

fn Bound.pay(edit self, exits: [Exit], price: Int) {
  @cost += price
  for exit in exits {
    edit unpaid = @unpaid[exit.site]
    for level in exit.level..unpaid.size {
      unpaid[level] -= price
      if unpaid[level] == 0 { @levels[exit.site] = level }
    }
  }
}

const unseen = Int.max_value()
const on_island = 0

type Explorer {
  // One site stands for each island, and the source stands for all that's connected.
  is_leader: List<Bool>,
  // The least level at which each site would meet the island. It's all `unseen` between calls, and
  // is kept so that a small island doesn't cost a pass over every site.
  needs: List<Int>,
}

// Returns none, and retires the leader, if its island has merged with another leader's.
fn Explorer.find_exits(
  edit self,
  problem: Problem,
  ranges: [Range],
  levels: [Int],
  leader: Size,
) -> List<Exit>? {
  var seen: List<Size> = [leader], pending: List<Size> = [leader]
  @needs[leader] = on_island
  while pending.pop() is some(site) {
    if site != leader and @is_leader[site] {
      @is_leader[leader] = false
      break
    }

    for arc in problem.nodes[site].arcs {
      need = arc.needs[levels[site]]
      if need > ranges[arc.to].high or need >= @needs[arc.to] { continue }
      if @needs[arc.to] == unseen { seen.push(arc.to) }
      if need > levels[arc.to] {
        @needs[arc.to] = need
      } else {
        @needs[arc.to] = on_island
        pending.push(arc.to)
      }
    }
  }

  var exits = List<Exit>()
  for site in seen {
    level = max(replace(edit @needs[site], unseen), levels[site] + 1)
    if level <= ranges[site].high { exits.push(Exit { site, level }) }
  }

  if @is_leader[leader] { exits } else { none }
}
