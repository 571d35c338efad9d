import ./plan
import ./samples {
  branching_survey, random_survey, sample_link, sample_site, sample_survey, star, tied_survey,
  uneven_survey, valleys_survey, with_hop_limits, with_standing_masts,
}

fn full_search(hills: Survey) -> List<Size?> { cheapest_masts(hills, _ => false).masts }

test "one link shares its height between its ends, but several raise the mast that they share" {
  expect full_search(star(0)) == [0]
  expect full_search(star(1)) == [2, 2]
  expect full_search(star(3)) == [4, 0, 0, 0]
}

fn with_relay(setup_cost: Int) -> Survey {
  sample_survey(
    [
      sample_site("Town", :source),
      sample_site("School", :school),
      sample_site("Hilltop", :relay, setup_cost: setup_cost),
    ],
    [sample_link(0, 1, needs_m: 6), sample_link(0, 2, needs_m: 0), sample_link(2, 1, needs_m: 0)],
  )
}

test "a relay is built only if it saves money" {
  expect full_search(with_relay(4399)) == [0, 0, 0]
  expect full_search(with_relay(4400)) == [2, 2, none]
  expect full_search(with_relay(4401)) == [2, 2, none]
}

test "a standing mast is kept even if it's not needed, and spares others if that's cheaper" {
  var hills = star(3)
  hills.sites[1].standing_sections = 3
  expect full_search(hills) == [4, 3, 0, 0]
  hills.sites[2].standing_sections = 3
  hills.sites[3].standing_sections = 2
  expect full_search(hills) == [2, 3, 3, 2]
}

test "a relay's standing mast doesn't get it built, unless that saves money" {
  var hills = with_relay(4400)
  hills.sites[2].standing_sections = 4
  expect full_search(hills) == [2, 2, none]
  hills.sites[2].setup_cost = 4399
  expect full_search(hills) == [0, 0, 4]
  hills.sites[2].setup_cost = 0
  hills.sites[0].standing_sections = 4
  expect full_search(hills) == [4, 0, none]
}

// The model ranks masts by the schools that they leave out, then by their cost, then by their
// relays.
type Score = (Int, Int, Int)

// Says, for each link, whether it works with each pair of masts.
fn working_pairs(hills: Survey) -> List<List<List<Bool>>> {
  hills.links.map(
    link => List.filled_by(5, near => List.filled_by(5, far => hills.link_works(link, near, far)))
  )
}

// The setup, and each section that's added, at what it adds to the price of a mast.
fn new_money(hills: Survey, site: survey.Site, sections: Int) -> Int {
  prices = [0] + hills.mast_prices.map(price => Int(price))
  var cost: Int = site.setup_cost
  for below in site.standing_sections..sections { cost += prices[below + 1] - prices[below] }

  cost
}

// Connects sites one hop at a time. A school that's reached too late stays out.
fn score(hills: Survey, works: [List<List<Bool>>], masts: [Size?]) -> Score {
  var connected: List<Size> = [hills.source], known = 0, hops = 0
  while known < connected.size {
    known = connected.size
    hops += 1
    for index, link in hills.links {
      (some(near), some(far)) = (masts[link.near], masts[link.far]) else continue
      has_near = connected[..known].has(link.near)
      if works[index][near][far] and has_near != connected[..known].has(link.far) {
        next = if has_near { link.far } else { link.near }
        if hops <= (hills.sites[next].max_hops else hops) { connected.push_unique(next) }
      }
    }
  }

  var left_out = 0, cost = 0, relays = 0
  for index, site in hills.sites {
    if site.role is :school and not connected.has(index) { left_out += 1 }
    sections = masts[index] else continue
    if site.role is :relay { relays += 1 }
    cost += new_money(hills, site, sections)
  }

  (left_out, cost, relays)
}

// Tries every mast at each site after those that are chosen.
fn best_score(hills: Survey, works: [List<List<Bool>>], chosen: [Size?]) -> Score {
  site = hills.sites.get(chosen.size) else return score(hills, works, chosen)
  var options: List<Size?> = if site.role is :source { [] } else { [none] }
  for sections in site.standing_sections..=hills.mast_prices.size {
    if sections * hills.section_height <= site.mast_limit { options.push(sections) }
  }

  options.map(mast => best_score(hills, works, chosen + [mast])).min()
    else panic("a site can keep the mast that it has")
}

const impossible = 1_000_000_000

fn holds(set: Int, site: Int) -> Bool { ((set >> site) & 1) == 1 }

// For each set of sites, this finds the cheapest tree that joins just those, with each mast at each
// of them. A tree is a smaller one with a branch hung from it. A set has a bit for each site.
fn best_score_by_sets(hills: Survey, works: [List<List<Bool>>]) -> Score {
  var trees = List.filled(1 << hills.sites.size, List.filled(hills.sites.size, [impossible; 5]))
  var branches = copy trees, scores = List<Score>()
  for set in 1..trees.size {
    var left_out = 0, relays = 0
    for index, site in hills.sites {
      if site.role is :relay and holds(set, index) { relays += 1 }
      if set == 1 << index {
        trees[set][index] = lone_costs(hills, site)
      } else if holds(set, index) {
        trees[set][index] = joined_costs(trees, branches, set, index)
      } else if site.role is :school {
        left_out += 1
      }
    }

    branches[set] = branch_costs(hills, works, trees[set])
    if trees[set][hills.source].min() is some(cost) and cost < impossible {
      scores.push((left_out, cost, relays))
    }
  }

  scores.min() else panic("the source is a tree by itself")
}

// The same with limits on hops. The trees whose roots are at one depth are made of the branches at
// the next.
fn best_score_by_depths(hills: Survey, works: [List<List<Bool>>]) -> Score {
  no_trees = List.filled(1 << hills.sites.size, List.filled(hills.sites.size, [impossible; 5]))
  var trees = copy no_trees
  for depth in reverse 0..hills.sites.size {
    branches = trees.map(tree => branch_costs(hills, works, tree))
    trees = copy no_trees
    for set in 1..trees.size {
      for root, site in hills.sites {
        if not holds(set, root) or depth > (site.max_hops else depth) { continue }
        trees[set][root] = if set == 1 << root {
          lone_costs(hills, site)
        } else {
          joined_costs(trees, branches, set, root)
        }
      }
    }
  }

  var scores = List<Score>()
  for set, tree in trees {
    var left_out = 0, relays = 0
    for index, site in hills.sites {
      if site.role is :school and not holds(set, index) { left_out += 1 }
      if site.role is :relay and holds(set, index) { relays += 1 }
    }

    if tree[hills.source].min() is some(cost) and cost < impossible {
      scores.push((left_out, cost, relays))
    }
  }

  scores.min() else panic("the source is a tree by itself")
}

fn lone_costs(hills: Survey, site: survey.Site) -> [Int; 5] {
  var costs = [impossible; 5]
  for sections in site.standing_sections..=hills.mast_prices.size {
    if sections * hills.section_height <= site.mast_limit {
      costs[sections] = new_money(hills, site, sections)
    }
  }

  costs
}

fn joined_costs(
  trees: [List<[Int; 5]>],
  branches: [List<[Int; 5]>],
  set: Int,
  root: Int,
) -> [Int; 5] {
  others = set - (1 << root)
  var costs = [impossible; 5], branch = others
  while branch > 0 {
    (rest, hung) = (trees[set - branch][root], branches[branch][root])
    for mast in 0..5 { costs[mast] = min(costs[mast], rest[mast] + hung[mast]) }
    branch = (branch - 1) & others
  }

  costs
}

// What one set's tree costs if it has to have a working link to each mast at each site.
fn branch_costs(hills: Survey, works: [List<List<Bool>>], tree: [[Int; 5]]) -> List<[Int; 5]> {
  var costs = List.filled(tree.size, [impossible; 5])
  for index, link in hills.links {
    for near in 0..5 {
      for far in 0..5 {
        if not works[index][near][far] { continue }
        costs[link.near][near] = min(costs[link.near][near], tree[link.far][far])
        costs[link.far][far] = min(costs[link.far][far], tree[link.near][near])
      }
    }
  }

  costs
}

test "no masts connect more schools, or as many for less, or as cheaply with fewer relays" (
  seed: u64,
) {
  hills = each(
    random_survey(seed, 5),
    uneven_survey(seed, 5),
    branching_survey(seed, 5),
    tied_survey(seed, 5),
  )
  works = working_pairs(hills)
  best = best_score(hills, works, [])
  expect best_score_by_sets(hills, works) == best
  outcome = cheapest_masts(hills, _ => false)
  expect score(hills, works, outcome.masts) == best
    and outcome.least == Least { rupees: best.1, relays: best.2 }
  expect plan.recheck(hills, outcome.masts).masts == outcome.masts
}

test "within the limits on hops, no masts connect more schools, or do it for less" (seed: u64) {
  unlimited = each(random_survey(seed, 5), branching_survey(seed, 5), tied_survey(seed, 5))
  hills = with_hop_limits(unlimited, seed, 3)
  works = working_pairs(hills)
  best = best_score(hills, works, [])
  expect best_score_by_depths(hills, works) == best
  outcome = cheapest_masts(hills, _ => false)
  expect score(hills, works, plan.recheck(hills, outcome.masts).masts) == best
    and outcome.least == Least { rupees: best.1, relays: best.2 }
}

test "on standing masts, no plan needs less new money, or as much with fewer relays" (seed: u64) {
  bare = each(uneven_survey(seed, 5), branching_survey(seed, 5), tied_survey(seed, 5))
  hills = with_standing_masts(each(bare, with_hop_limits(bare, seed, 3)), seed)
  works = working_pairs(hills)
  best = best_score(hills, works, [])
  expect best_score_by_depths(hills, works) == best
  outcome = cheapest_masts(hills, _ => false)
  expect score(hills, works, plan.recheck(hills, outcome.masts).masts) == best
    and outcome.least == Least { rupees: best.1, relays: best.2 }
}

test "a network that's been built as planned needs nothing added to it" (seed: u64) {
  var hills = each(uneven_survey(seed, 12), with_hop_limits(random_survey(seed, 12), seed, 4))
  for edit site in hills.sites { site.setup_cost = 0 }
  for site, mast in full_search(hills) { hills.sites[site].standing_sections = mast else 0 }

  expect hills.total_cost(plan.recheck(hills, full_search(hills)).masts) == 0
}

fn steps_until(deadline: Deadline, patience: Int) -> Int {
  if deadline is :halfway { patience / 2 } else { patience }
}

test "a search that's stopped still has a sound plan, and a true bound" (seed: u64, patience: u8) {
  hills = random_survey(seed, 12)
  var asked = 0
  outcome = cheapest_masts(hills, deadline => {
    asked += 1
    asked > steps_until(deadline, patience)
  })

  (_, cost, _) = score(hills, working_pairs(hills), outcome.masts)
  expect outcome.least.rupees <= cheapest_masts(hills, _ => false).least.rupees <= cost
  expect plan.recheck(hills, outcome.masts).masts == outcome.masts
}

fn check_each_stage(hills: Survey, works: [List<List<Bool>>], best: Score) {
  (fewest_left_out, least, fewest_relays) = best
  for patience in [0, 3, 10, 30, 100, Int.max_value()] {
    var asked = 0
    outcome = cheapest_masts(hills, deadline => {
      asked += 1
      asked > steps_until(deadline, patience)
    })

    (left_out, cost, relays) = score(hills, works, plan.recheck(hills, outcome.masts).masts)
    expect left_out == fewest_left_out and outcome.least.rupees <= least <= cost
    expect outcome.least.rupees < least or outcome.least.relays <= fewest_relays
    expect asked > patience
      or (outcome.least == Least { rupees: cost, relays } and relays == fewest_relays)
  }
}

test "on ten sites, each stage of the search brackets the true least cost, and the last meets it" (
  seed: u64,
) {
  set_time_limit(120s)
  hills = each(uneven_survey(seed, 10), tied_survey(seed, 10))
  works = working_pairs(hills)
  check_each_stage(hills, works, best_score_by_sets(hills, works))
}

test "on eight sites with limits on hops, each stage keeps them and brackets the least cost" (
  seed: u64,
) {
  set_time_limit(120s)
  unlimited = each(uneven_survey(seed, 8), branching_survey(seed, 8), tied_survey(seed, 8))
  hills = with_hop_limits(unlimited, seed, 5)
  works = working_pairs(hills)
  check_each_stage(hills, works, best_score_by_depths(hills, works))
}

test "on eight sites with standing masts, each stage keeps them and brackets the least new money" (
  seed: u64,
) {
  set_time_limit(120s)
  bare = each(uneven_survey(seed, 8), with_hop_limits(tied_survey(seed, 8), seed, 5))
  hills = with_standing_masts(bare, seed)
  works = working_pairs(hills)
  check_each_stage(hills, works, best_score_by_depths(hills, works))
}

// Whether the search finishes within a few steps for each site, with masts that meet its bound.
fn is_settled_quickly(hills: Survey) -> Bool {
  var asked = 0
  outcome = cheapest_masts(hills, _ => {
    asked += 1
    asked > 10 * hills.sites.size
  })

  asked <= 10 * hills.sites.size
    and hills.total_cost(plan.recheck(hills, outcome.masts).masts) == outcome.least.rupees
}

test "forty schools in a line along a valley are planned quickly, at the least cost" {
  schools = List.filled_by(40, index => sample_site("School {index}", :school))
  links = List.filled_by(40, index => sample_link(index, index + 1, 3 + index % 7, 3 + index % 5))
  expect is_settled_quickly(sample_survey([sample_site("Town", :source)] + schools, links))
}

test "sites that have no choice of route are planned quickly, at the least cost" (seed: u64) {
  expect is_settled_quickly(branching_survey(seed, 100))
}

test "limits on hops don't slow the planning of sites that have no choice of route" (seed: u64) {
  expect is_settled_quickly(with_hop_limits(branching_survey(seed, 100), seed, 40))
}

test "standing masts don't slow the planning of sites that have no choice of route" (seed: u64) {
  expect is_settled_quickly(with_standing_masts(branching_survey(seed, 100), seed))
}

test "a line before a district is planned quickly, even with limits or standing masts" (seed: u64) {
  hills = valleys_survey(seed, 60, [5])
  limited = with_hop_limits(hills, seed, 65, lowest: 61)
  expect is_settled_quickly(each(hills, limited, with_standing_masts(limited, seed)))
}

test "on a line before a district, each stage of the search brackets the least cost" (seed: u64) {
  set_time_limit(120s)
  bare = valleys_survey(seed, 3, [3], approach: 1)
  hills = each(bare, with_standing_masts(with_hop_limits(bare, seed, 7, lowest: 3), seed))
  works = working_pairs(hills)
  check_each_stage(hills, works, best_score_by_depths(hills, works))
}

test "districts that share only the source or a line are planned quickly" (seed: u64) {
  line_size = each(0, 20)
  hills = valleys_survey(seed, line_size, List.filled(20, 4), approach: each(0, 3))
  limited = with_hop_limits(hills, seed, line_size + 7, lowest: line_size + 2)
  expect is_settled_quickly(each(hills, limited, with_standing_masts(limited, seed)))
}

test "with several districts, each stage of the search brackets the least cost" (seed: u64) {
  set_time_limit(120s)
  bare = each(
    valleys_survey(seed, 0, [2, 3, 2]),
    valleys_survey(seed, 1, [2, 2], approach: 1),
    valleys_survey(seed, 2, [3, 2]),
  )
  hills = each(bare, with_standing_masts(with_hop_limits(bare, seed, 5, lowest: 2), seed))
  works = working_pairs(hills)
  check_each_stage(hills, works, best_score_by_depths(hills, works))
}

test "districts that aren't settled by halfway are still searched, with the rest" (seed: u64) {
  hills = valleys_survey(seed, 1, [4, 4, 4])
  best = cheapest_masts(hills, _ => false).least
  patience = each(0, 5, 20)
  var asked = 0
  outcome = cheapest_masts(hills, deadline => {
    asked += 1
    deadline is :halfway and asked > patience
  })

  expect outcome.least == best
  expect hills.total_cost(plan.recheck(hills, outcome.masts).masts) == best.rupees
}

test "a limit at the end of a spur reaches back to the loop that feeds it" {
  var hills = with_relay(0)
  hills.sites.push(survey.Site { ..sample_site("Beyond", :school), max_hops: 3 })
  hills.links.push(sample_link(1, 3, needs_m: 0))
  expect full_search(hills) == [0, 0, 0, 0]
  hills.sites[3].max_hops = 2
  expect full_search(hills) == [2, 2, none, 0]
  hills.sites[3].max_hops = 1
  expect full_search(hills) == [0, 0, 0, none]
}

// Each school is reached from the one before by either of two relays.
fn line_with_twin_relays(school_count: Size, setup_cost: Int) -> Survey {
  var sites: List<survey.Site> = [sample_site("Town", :source)], links = List<survey.Link>()
  for _ in 0..school_count {
    (feeder, school) = (sites.size - 1, sites.size + 2)
    for relay in feeder + 1..school {
      sites.push(sample_site("Relay {relay}", :relay, setup_cost: setup_cost))
      links.append([sample_link(feeder, relay, needs_m: 0), sample_link(relay, school, needs_m: 0)])
    }

    sites.push(sample_site("School {school}", :school))
  }

  sample_survey(sites, links)
}

test "a line of schools with a choice of two relays at each hop is planned quickly" {
  expect is_settled_quickly(line_with_twin_relays(40, setup_cost: each(0, 500)))
}

test "thousands of relays at the highest cost that a survey may give don't overflow" {
  var sites = List.filled_by(
    3200,
    index => sample_site("Site {index}", :relay, 0, setup_cost: 1_000_000_000_000),
  )
  sites[0].role = :source
  sites[3199].role = :school
  hills =
    sample_survey(sites, List.filled_by(3199, index => sample_link(index, index + 1, needs_m: 0)))
  expect cheapest_masts(hills, _ => false).least
    == Least { rupees: 3_200_000_000_000_000, relays: 3198 }
}
