import ./models { Model, Score }
import ./plan
import ./samples {
  branching_survey, random_survey, sample_link, sample_site, sample_survey, star, tied_survey,
  uneven_survey, valleys_survey, with_hop_limits, with_standing_masts,
}

fn full_search(hills: Survey) -> List<Size?> { cheapest_masts(hills, _ => false).masts }

test "one link shares its height between its ends, but several raise the mast that they share" {
  expect full_search(star(0)) == [0]
  expect full_search(star(1)) == [2, 2]
  expect full_search(star(3)) == [4, 0, 0, 0]
}

fn with_relay(setup_cost: Int) -> Survey {
  sample_survey(
    [
      sample_site("Town", :source),
      sample_site("School", :school),
      sample_site("Hilltop", :relay, setup_cost: setup_cost),
    ],
    [sample_link(0, 1, needs_m: 6), sample_link(0, 2, needs_m: 0), sample_link(2, 1, needs_m: 0)],
  )
}

test "a relay is built only if it saves money" {
  expect full_search(with_relay(4399)) == [0, 0, 0]
  expect full_search(with_relay(4400)) == [2, 2, none]
  expect full_search(with_relay(4401)) == [2, 2, none]
}

test "a standing mast is kept even if it's not needed, and spares others if that's cheaper" {
  var hills = star(3)
  hills.sites[1].standing_sections = 3
  expect full_search(hills) == [4, 3, 0, 0]
  hills.sites[2].standing_sections = 3
  hills.sites[3].standing_sections = 2
  expect full_search(hills) == [2, 3, 3, 2]
}

test "a relay's standing mast doesn't get it built, unless that saves money" {
  var hills = with_relay(4400)
  hills.sites[2].standing_sections = 4
  expect full_search(hills) == [2, 2, none]
  hills.sites[2].setup_cost = 4399
  expect full_search(hills) == [0, 0, 4]
  hills.sites[2].setup_cost = 0
  hills.sites[0].standing_sections = 4
  expect full_search(hills) == [4, 0, none]
}

test "no masts connect more schools, or as many for less, or as cheaply with fewer relays" (
  seed: u64,
) {
  hills = each(
    random_survey(seed, 5),
    uneven_survey(seed, 5),
    branching_survey(seed, 5),
    tied_survey(seed, 5),
  )
  model = Model(hills)
  best = model.best_of_all_choices()
  expect model.best_by_sets() == best
  outcome = cheapest_masts(hills, _ => false)
  expect model.score(outcome.masts) == best
    and outcome.least == Least { rupees: best.rupees, relays: best.relays }
  expect plan.recheck(hills, outcome.masts).masts == outcome.masts
}

test "within the limits on hops, no masts connect more schools, or do it for less" (seed: u64) {
  unlimited = each(random_survey(seed, 5), branching_survey(seed, 5), tied_survey(seed, 5))
  hills = with_hop_limits(unlimited, seed, 3)
  model = Model(hills)
  best = model.best_of_all_choices()
  expect model.best_by_depths() == best
  outcome = cheapest_masts(hills, _ => false)
  expect model.score(plan.recheck(hills, outcome.masts).masts) == best
    and outcome.least == Least { rupees: best.rupees, relays: best.relays }
}

test "on standing masts, no plan needs less new money, or as much with fewer relays" (seed: u64) {
  bare = each(uneven_survey(seed, 5), branching_survey(seed, 5), tied_survey(seed, 5))
  hills = with_standing_masts(each(bare, with_hop_limits(bare, seed, 3)), seed)
  model = Model(hills)
  best = model.best_of_all_choices()
  expect model.best_by_depths() == best
  outcome = cheapest_masts(hills, _ => false)
  expect model.score(plan.recheck(hills, outcome.masts).masts) == best
    and outcome.least == Least { rupees: best.rupees, relays: best.relays }
}

test "a network that's been built as planned needs nothing added to it" (seed: u64) {
  var hills = each(uneven_survey(seed, 12), with_hop_limits(random_survey(seed, 12), seed, 4))
  for edit site in hills.sites { site.setup_cost = 0 }
  for site, mast in full_search(hills) { hills.sites[site].standing_sections = mast else 0 }

  expect hills.total_cost(plan.recheck(hills, full_search(hills)).masts) == 0
}

fn steps_until(deadline: Deadline, patience: Int) -> Int {
  if deadline is :halfway { patience / 2 } else { patience }
}

test "a search that's stopped still has a sound plan, and a true bound" (seed: u64, patience: u8) {
  hills = random_survey(seed, 12)
  var asked = 0
  outcome = cheapest_masts(hills, deadline => {
    asked += 1
    asked > steps_until(deadline, patience)
  })

  cost = Model(hills).score(outcome.masts).rupees
  expect outcome.least.rupees <= cheapest_masts(hills, _ => false).least.rupees <= cost
  expect plan.recheck(hills, outcome.masts).masts == outcome.masts
}

fn check_each_stage(hills: Survey, model: Model, best: Score) {
  for patience in [0, 3, 10, 30, 100, Int.max_value()] {
    var asked = 0
    outcome = cheapest_masts(hills, deadline => {
      asked += 1
      asked > steps_until(deadline, patience)
    })

    Score { left_out, rupees, relays } = model.score(plan.recheck(hills, outcome.masts).masts)
    expect left_out == best.left_out and outcome.least.rupees <= best.rupees <= rupees
    expect outcome.least.rupees < best.rupees or outcome.least.relays <= best.relays
    expect asked > patience or (outcome.least == Least { rupees, relays } and relays == best.relays)
  }
}

test "on ten sites, each stage of the search brackets the true least cost, and the last meets it" (
  seed: u64,
) {
  set_time_limit(120s)
  hills = each(uneven_survey(seed, 10), tied_survey(seed, 10))
  model = Model(hills)
  check_each_stage(hills, model, model.best_by_sets())
}

test "on eight sites with limits on hops, each stage keeps them and brackets the least cost" (
  seed: u64,
) {
  set_time_limit(120s)
  unlimited = each(uneven_survey(seed, 8), branching_survey(seed, 8), tied_survey(seed, 8))
  hills = with_hop_limits(unlimited, seed, 5)
  model = Model(hills)
  check_each_stage(hills, model, model.best_by_depths())
}

test "on eight sites with standing masts, each stage keeps them and brackets the least new money" (
  seed: u64,
) {
  set_time_limit(120s)
  bare = each(uneven_survey(seed, 8), with_hop_limits(tied_survey(seed, 8), seed, 5))
  hills = with_standing_masts(bare, seed)
  model = Model(hills)
  check_each_stage(hills, model, model.best_by_depths())
}

// Whether the search finishes within a few steps for each site, with masts that meet its bound.
fn is_settled_quickly(hills: Survey) -> Bool {
  var asked = 0
  outcome = cheapest_masts(hills, _ => {
    asked += 1
    asked > 10 * hills.sites.size
  })

  asked <= 10 * hills.sites.size
    and hills.total_cost(plan.recheck(hills, outcome.masts).masts) == outcome.least.rupees
}

test "forty schools in a line along a valley are planned quickly, at the least cost" {
  schools = List.filled_by(40, index => sample_site("School {index}", :school))
  links = List.filled_by(40, index => sample_link(index, index + 1, 3 + index % 7, 3 + index % 5))
  expect is_settled_quickly(sample_survey([sample_site("Town", :source)] + schools, links))
}

test "sites that have no choice of route are planned quickly, at the least cost" (seed: u64) {
  expect is_settled_quickly(branching_survey(seed, 100))
}

test "limits on hops don't slow the planning of sites that have no choice of route" (seed: u64) {
  expect is_settled_quickly(with_hop_limits(branching_survey(seed, 100), seed, 40))
}

test "standing masts don't slow the planning of sites that have no choice of route" (seed: u64) {
  expect is_settled_quickly(with_standing_masts(branching_survey(seed, 100), seed))
}

test "a line before a district is planned quickly, even with limits or standing masts" (seed: u64) {
  hills = valleys_survey(seed, 60, [5])
  limited = with_hop_limits(hills, seed, 65, lowest: 61)
  expect is_settled_quickly(each(hills, limited, with_standing_masts(limited, seed)))
}

test "on a line before a district, each stage of the search brackets the least cost" (seed: u64) {
  set_time_limit(120s)
  bare = valleys_survey(seed, 3, [3], approach: 1)
  hills = each(bare, with_standing_masts(with_hop_limits(bare, seed, 7, lowest: 3), seed))
  model = Model(hills)
  check_each_stage(hills, model, model.best_by_depths())
}

test "districts that share only the source or a line are planned quickly" (seed: u64) {
  line_size = each(0, 20)
  hills = valleys_survey(seed, line_size, List.filled(20, 4), approach: each(0, 3))
  limited = with_hop_limits(hills, seed, line_size + 7, lowest: line_size + 2)
  expect is_settled_quickly(each(hills, limited, with_standing_masts(limited, seed)))
}

test "with several districts, each stage of the search brackets the least cost" (seed: u64) {
  set_time_limit(120s)
  bare = each(
    valleys_survey(seed, 0, [2, 3, 2]),
    valleys_survey(seed, 1, [2, 2], approach: 1),
    valleys_survey(seed, 2, [3, 2]),
  )
  hills = each(bare, with_standing_masts(with_hop_limits(bare, seed, 5, lowest: 2), seed))
  model = Model(hills)
  check_each_stage(hills, model, model.best_by_depths())
}

test "districts that aren't settled by halfway are still searched, with the rest" (seed: u64) {
  hills = valleys_survey(seed, 1, [4, 4, 4])
  best = cheapest_masts(hills, _ => false).least
  patience = each(0, 5, 20)
  var asked = 0
  outcome = cheapest_masts(hills, deadline => {
    asked += 1
    deadline is :halfway and asked > patience
  })

  expect outcome.least == best
  expect hills.total_cost(plan.recheck(hills, outcome.masts).masts) == best.rupees
}

test "a limit at the end of a spur reaches back to the loop that feeds it" {
  var hills = with_relay(0)
  hills.sites.push(survey.Site { ..sample_site("Beyond", :school), max_hops: 3 })
  hills.links.push(sample_link(1, 3, needs_m: 0))
  expect full_search(hills) == [0, 0, 0, 0]
  hills.sites[3].max_hops = 2
  expect full_search(hills) == [2, 2, none, 0]
  hills.sites[3].max_hops = 1
  expect full_search(hills) == [0, 0, 0, none]
}

// Each school is reached from the one before by either of two relays.
fn line_with_twin_relays(school_count: Size, setup_cost: Int) -> Survey {
  var sites: List<survey.Site> = [sample_site("Town", :source)], links = List<survey.Link>()
  for _ in 0..school_count {
    (feeder, school) = (sites.size - 1, sites.size + 2)
    for relay in feeder + 1..school {
      sites.push(sample_site("Relay {relay}", :relay, setup_cost: setup_cost))
      links.append([sample_link(feeder, relay, needs_m: 0), sample_link(relay, school, needs_m: 0)])
    }

    sites.push(sample_site("School {school}", :school))
  }

  sample_survey(sites, links)
}

test "a line of schools with a choice of two relays at each hop is planned quickly" {
  expect is_settled_quickly(line_with_twin_relays(40, setup_cost: each(0, 500)))
}

test "thousands of relays at the highest cost that a survey may give don't overflow" {
  var sites = List.filled_by(
    3200,
    index => sample_site("Site {index}", :relay, 0, setup_cost: 1_000_000_000_000),
  )
  sites[0].role = :source
  sites[3199].role = :school
  hills =
    sample_survey(sites, List.filled_by(3199, index => sample_link(index, index + 1, needs_m: 0)))
  expect cheapest_masts(hills, _ => false).least
    == Least { rupees: 3_200_000_000_000_000, relays: 3198 }
}
