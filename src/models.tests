// Three slow ways to find a small survey's best plan, for the search to be compared with. They
// share nothing with it but `Survey.link_works`.
import ./survey { Site, Survey }

// A sample survey has four prices, so a mast has from 0 to 4 sections.
const mast_choices = 5

// Plans are ranked by the schools that they leave out, then by their cost, then by their relays.
pub data Score { left_out: Int, rupees: Int, relays: Int }

Score is Ordered

pub type Model {
  hills: Survey,
  // `works[link][near][far]` says whether a link works on masts with those numbers of sections.
  works: List<List<List<Bool>>>,
}

pub fn Model.new(hills: Survey) -> Model {
  require hills.mast_prices.size < mast_choices

  works = hills.links.map(link => List.filled_by(mast_choices, near => {
    List.filled_by(mast_choices, far => hills.link_works(link, near, far))
  }))

  Model { hills, works }
}

// The sections that a site's mast may have.
fn Model.allowed_masts(self, site: Site) -> List<Size> {
  List.filled_by(@hills.mast_prices.size + 1, sections => Size(sections)).filter(sections => {
    sections >= site.standing_sections and sections * @hills.section_height <= site.mast_limit
  })
}

// The setup, and each section that's added, at what it adds to the price of a mast.
fn Model.new_money(self, site: Site, sections: Int) -> Int {
  prices = [0] + @hills.mast_prices.map(price => Int(price))
  var cost: Int = site.setup_cost
  for below in site.standing_sections..sections { cost += prices[below + 1] - prices[below] }

  cost
}

// Connects sites one hop at a time. A school that's reached too late stays out.
pub fn Model.score(self, masts: [Size?]) -> Score {
  var connected: List<Size> = [@hills.source], known = 0, hops = 0
  while known < connected.size {
    known = connected.size
    hops += 1
    for index, link in @hills.links {
      (some(near), some(far)) = (masts[link.near], masts[link.far]) else continue
      has_near = connected[..known].has(link.near)
      if @works[index][near][far] and has_near != connected[..known].has(link.far) {
        next = if has_near { link.far } else { link.near }
        if hops <= (@hills.sites[next].max_hops else hops) { connected.push_unique(next) }
      }
    }
  }

  var score = Score { left_out: 0, rupees: 0, relays: 0 }
  for index, site in @hills.sites {
    if site.role is :school and not connected.has(index) { score.left_out += 1 }
    sections = masts[index] else continue
    if site.role is :relay { score.relays += 1 }
    score.rupees += @new_money(site, sections)
  }

  score
}

pub fn Model.has_hop_limits(self) -> Bool { @hills.sites.any(site => site.max_hops is not none) }

// The first way tries every mast at each site after those that are chosen.
pub fn Model.best_of_all_choices(self, chosen: [Size?] = []) -> Score {
  site = @hills.sites.get(chosen.size) else return @score(chosen)
  var options: List<Size?> = if site.role is :source { [] } else { [none] }
  for sections in @allowed_masts(site) { options.push(sections) }

  options.map(mast => @best_of_all_choices(chosen + [mast])).min()
    else panic("a site can keep the mast that it has")
}

// The other two ways find the cheapest tree that joins each set of sites, with each mast at each
// root. A tree is a smaller one with a branch hung from its root. A set has a bit for each site.
fn holds(set: Int, site: Int) -> Bool { ((set >> site) & 1) == 1 }

// What a tree or a branch costs with each mast at its root.
type Costs = [Int; mast_choices]

const impossible = 1_000_000_000
const no_tree: Costs = [impossible; mast_choices]

// A table of costs has a row for each set, and a column for each root.
fn Model.empty_table(self) -> List<List<Costs>> {
  List.filled(1 << @hills.sites.size, List.filled(@hills.sites.size, no_tree))
}

// This is the quickest, but it ignores limits on hops.
pub fn Model.best_by_sets(self) -> Score {
  var trees = @empty_table(), branches = @empty_table()
  for set in 1..trees.size {
    for root in 0..@hills.sites.size {
      if holds(set, root) { trees[set][root] = @tree_costs(trees, branches, set, root) }
    }

    branches[set] = @branch_costs(trees[set])
  }

  @best_from_source(trees)
}

// This keeps limits on hops. The trees whose roots are at one depth are made of the branches at the
// next.
pub fn Model.best_by_depths(self) -> Score {
  var trees = @empty_table()
  for depth in reverse 0..@hills.sites.size {
    branches = trees.map(row => @branch_costs(row))
    trees = @empty_table()
    for set in 1..trees.size {
      for root, site in @hills.sites {
        if holds(set, root) and depth <= (site.max_hops else depth) {
          trees[set][root] = @tree_costs(trees, branches, set, root)
        }
      }
    }
  }

  @best_from_source(trees)
}

// `trees` has to be filled in for the smaller sets.
fn Model.tree_costs(
  self,
  trees: [List<Costs>],
  branches: [List<Costs>],
  set: Int,
  root: Int,
) -> Costs {
  var costs = no_tree
  others = set - (1 << root)
  if others == 0 {
    site = @hills.sites[root]
    for mast in @allowed_masts(site) { costs[mast] = @new_money(site, mast) }
  }

  // This visits each subset of the others.
  var branch = others
  while branch > 0 {
    (rest, hung) = (trees[set - branch][root], branches[branch][root])
    for mast in 0..mast_choices { costs[mast] = min(costs[mast], rest[mast] + hung[mast]) }
    branch = (branch - 1) & others
  }

  costs
}

// What one set's tree costs if it has to have a working link to each mast at each site.
fn Model.branch_costs(self, row: [Costs]) -> List<Costs> {
  var costs = List.filled(row.size, no_tree)
  for index, link in @hills.links {
    for near in 0..mast_choices {
      for far in 0..mast_choices {
        if not @works[index][near][far] { continue }
        costs[link.near][near] = min(costs[link.near][near], row[link.far][far])
        costs[link.far][far] = min(costs[link.far][far], row[link.near][near])
      }
    }
  }

  costs
}

fn Model.best_from_source(self, trees: [List<Costs>]) -> Score {
  var scores = List<Score>()
  for set, row in trees {
    var left_out = 0, relays = 0
    for index, site in @hills.sites {
      if site.role is :school and not holds(set, index) { left_out += 1 }
      if site.role is :relay and holds(set, index) { relays += 1 }
    }

    if row[@hills.source].min() is some(rupees) and rupees < impossible {
      scores.push(Score { left_out, rupees, relays })
    }
  }

  scores.min() else panic("the source is a tree by itself")
}
