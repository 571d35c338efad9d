import ./models { Model, Score }
import ./plan
import ./samples {
  branching_survey, random_survey, sample_link, sample_site, sample_survey, star, tied_survey,
  uneven_survey, valleys_survey, with_hop_limits, with_standing_masts,
}

fn full_search(hills: Survey) -> List<Size?> { cheapest_masts(hills, _ => false).masts }

data Attempt { outcome: Outcome, was_stopped: Bool }

// In place of a clock, this counts the times that the search has asked about its deadlines.
fn search_within(hills: Survey, halfway: Int, time_limit: Int) -> Attempt {
  var asked = 0
  outcome = cheapest_masts(hills, deadline => {
    asked += 1
    asked > if deadline is :halfway { halfway } else { time_limit }
  })

  Attempt { outcome, was_stopped: asked > time_limit }
}

// This fails unless the masts pass the recheck.
fn rechecked(hills: Survey, masts: [Size?]) -> List<Size?> {
  expect plan.recheck(hills, masts).masts == masts
  masts
}

// Examples

test "one link shares its height between its ends, but several raise the mast that they share" {
  expect full_search(star(0)) == [0]
  expect full_search(star(1)) == [2, 2]
  expect full_search(star(3)) == [4, 0, 0, 0]
}

fn with_relay(setup_cost: Int) -> Survey {
  sample_survey(
    [
      sample_site("Town", :source),
      sample_site("School", :school),
      sample_site("Hilltop", :relay, setup_cost: setup_cost),
    ],
    [sample_link(0, 1, needs_m: 6), sample_link(0, 2, needs_m: 0), sample_link(2, 1, needs_m: 0)],
  )
}

test "a relay is built only if it saves money" {
  expect full_search(with_relay(4399)) == [0, 0, 0]
  expect full_search(with_relay(4400)) == [2, 2, none]
  expect full_search(with_relay(4401)) == [2, 2, none]
}

test "a standing mast is kept even if it's not needed, and spares others if that's cheaper" {
  var hills = star(3)
  hills.sites[1].standing_sections = 3
  expect full_search(hills) == [4, 3, 0, 0]
  hills.sites[2].standing_sections = 3
  hills.sites[3].standing_sections = 2
  expect full_search(hills) == [2, 3, 3, 2]
}

test "a relay's standing mast doesn't get it built, unless that saves money" {
  var hills = with_relay(4400)
  hills.sites[2].standing_sections = 4
  expect full_search(hills) == [2, 2, none]
  hills.sites[2].setup_cost = 4399
  expect full_search(hills) == [0, 0, 4]
  hills.sites[2].setup_cost = 0
  hills.sites[0].standing_sections = 4
  expect full_search(hills) == [4, 0, none]
}

test "a limit at the end of a spur reaches back to the loop that feeds it" {
  var hills = with_relay(0)
  hills.sites.push(survey.Site { ..sample_site("Beyond", :school), max_hops: 3 })
  hills.links.push(sample_link(1, 3, needs_m: 0))
  expect full_search(hills) == [0, 0, 0, 0]
  hills.sites[3].max_hops = 2
  expect full_search(hills) == [2, 2, none, 0]
  hills.sites[3].max_hops = 1
  expect full_search(hills) == [0, 0, 0, none]
}

test "thousands of relays at the highest cost that a survey may give don't overflow" {
  var sites = List.filled_by(
    3200,
    index => sample_site("Site {index}", :relay, 0, setup_cost: 1_000_000_000_000),
  )
  sites[0].role = :source
  sites[3199].role = :school
  hills =
    sample_survey(sites, List.filled_by(3199, index => sample_link(index, index + 1, needs_m: 0)))
  expect cheapest_masts(hills, _ => false).least
    == Least { rupees: 3_200_000_000_000_000, relays: 3198 }
}

test "a network that's been built as planned needs nothing added to it" (seed: u64) {
  var hills = each(uneven_survey(seed, 12), with_hop_limits(random_survey(seed, 12), seed, 4))
  for edit site in hills.sites { site.setup_cost = 0 }
  for site, mast in full_search(hills) { hills.sites[site].standing_sections = mast else 0 }

  expect hills.total_cost(rechecked(hills, full_search(hills))) == 0
}

// Finished searches, against trying every choice of masts

// This also checks the models that the larger surveys rely on.
fn check_against_all_choices(hills: Survey) {
  model = Model(hills)
  best = model.best_of_all_choices()
  expect model.best_by_depths() == best
  expect model.has_hop_limits() or model.best_by_sets() == best

  outcome = cheapest_masts(hills, _ => false)
  expect model.score(rechecked(hills, outcome.masts)) == best
  expect outcome.least == Least { rupees: best.rupees, relays: best.relays }
}

test "no masts connect more schools, or as many for less, or as cheaply with fewer relays" (
  seed: u64,
) {
  check_against_all_choices(
    each(
      random_survey(seed, 5),
      uneven_survey(seed, 5),
      branching_survey(seed, 5),
      tied_survey(seed, 5),
    )
  )
}

test "within the limits on hops, no masts connect more schools, or do it for less" (seed: u64) {
  unlimited = each(random_survey(seed, 5), branching_survey(seed, 5), tied_survey(seed, 5))
  check_against_all_choices(with_hop_limits(unlimited, seed, 3))
}

test "on standing masts, no plan needs less new money, or as much with fewer relays" (seed: u64) {
  bare = each(uneven_survey(seed, 5), branching_survey(seed, 5), tied_survey(seed, 5))
  check_against_all_choices(with_standing_masts(each(bare, with_hop_limits(bare, seed, 3)), seed))
}

// Stopped searches

test "a search that's stopped still has an allowed plan, and a true bound" (
  seed: u64,
  patience: u8,
) {
  hills = random_survey(seed, 12)
  outcome = search_within(hills, halfway: patience / 2, time_limit: patience).outcome
  cost = Model(hills).score(rechecked(hills, outcome.masts)).rupees
  expect outcome.least.rupees <= cheapest_masts(hills, _ => false).least.rupees <= cost
}

test "districts that aren't settled by halfway are still searched, with the rest" (seed: u64) {
  hills = valleys_survey(seed, 1, [4, 4, 4])
  best = cheapest_masts(hills, _ => false).least
  outcome = search_within(hills, halfway: each(0, 5, 20), time_limit: Int.max_value()).outcome
  expect outcome.least == best
  expect hills.total_cost(rechecked(hills, outcome.masts)) == best.rupees
}

// Wherever the search is stopped, its plan keeps the rules, and the true least cost is between its
// bound and its plan's. If it isn't stopped, they meet.
fn check_each_stage(hills: Survey) {
  model = Model(hills)
  best = if model.has_hop_limits() { model.best_by_depths() } else { model.best_by_sets() }
  for patience in [0, 3, 10, 30, 100, Int.max_value()] {
    Attempt { outcome, was_stopped } =
      search_within(hills, halfway: patience / 2, time_limit: patience)
    Score { left_out, rupees, relays } = model.score(rechecked(hills, outcome.masts))
    expect left_out == best.left_out and outcome.least.rupees <= best.rupees <= rupees
    expect outcome.least.rupees < best.rupees or outcome.least.relays <= best.relays
    expect was_stopped or (outcome.least == Least { rupees, relays } and relays == best.relays)
  }
}

test "each stage brackets the least cost on ten sites" (seed: u64) {
  set_time_limit(120s)
  check_each_stage(each(uneven_survey(seed, 10), tied_survey(seed, 10)))
}

test "each stage brackets the least cost on eight sites with limits on hops" (seed: u64) {
  set_time_limit(120s)
  unlimited = each(uneven_survey(seed, 8), branching_survey(seed, 8), tied_survey(seed, 8))
  check_each_stage(with_hop_limits(unlimited, seed, 5))
}

test "each stage brackets the least new money on eight sites with standing masts" (seed: u64) {
  set_time_limit(120s)
  bare = each(uneven_survey(seed, 8), with_hop_limits(tied_survey(seed, 8), seed, 5))
  check_each_stage(with_standing_masts(bare, seed))
}

test "each stage brackets the least cost on a line before a district" (seed: u64) {
  set_time_limit(120s)
  bare = valleys_survey(seed, 3, [3], approach: 1)
  check_each_stage(each(bare, with_standing_masts(with_hop_limits(bare, seed, 7, lowest: 3), seed)))
}

test "each stage brackets the least cost with several districts" (seed: u64) {
  set_time_limit(120s)
  bare = each(
    valleys_survey(seed, 0, [2, 3, 2]),
    valleys_survey(seed, 1, [2, 2], approach: 1),
    valleys_survey(seed, 2, [3, 2]),
  )
  check_each_stage(each(bare, with_standing_masts(with_hop_limits(bare, seed, 5, lowest: 2), seed)))
}

// Surveys that have to be quick

// Whether the search finishes within a few steps for each site, with masts that meet its bound.
fn is_settled_quickly(hills: Survey) -> Bool {
  steps = 10 * hills.sites.size
  Attempt { outcome, was_stopped } = search_within(hills, halfway: steps, time_limit: steps)
  not was_stopped and hills.total_cost(rechecked(hills, outcome.masts)) == outcome.least.rupees
}

test "forty schools in a line along a valley are planned quickly, at the least cost" {
  schools = List.filled_by(40, index => sample_site("School {index}", :school))
  links = List.filled_by(40, index => sample_link(index, index + 1, 3 + index % 7, 3 + index % 5))
  expect is_settled_quickly(sample_survey([sample_site("Town", :source)] + schools, links))
}

test "sites that have no choice of route are planned quickly, at the least cost" (seed: u64) {
  expect is_settled_quickly(branching_survey(seed, 100))
}

test "limits on hops don't slow the planning of sites that have no choice of route" (seed: u64) {
  expect is_settled_quickly(with_hop_limits(branching_survey(seed, 100), seed, 40))
}

test "standing masts don't slow the planning of sites that have no choice of route" (seed: u64) {
  expect is_settled_quickly(with_standing_masts(branching_survey(seed, 100), seed))
}

test "a line before a district is planned quickly, even with limits or standing masts" (seed: u64) {
  hills = valleys_survey(seed, 60, [5])
  limited = with_hop_limits(hills, seed, 65, lowest: 61)
  expect is_settled_quickly(each(hills, limited, with_standing_masts(limited, seed)))
}

test "districts that share only the source or a line are planned quickly" (seed: u64) {
  line_size = each(0, 20)
  hills = valleys_survey(seed, line_size, List.filled(20, 4), approach: each(0, 3))
  limited = with_hop_limits(hills, seed, line_size + 7, lowest: line_size + 2)
  expect is_settled_quickly(each(hills, limited, with_standing_masts(limited, seed)))
}

// Each school is reached from the one before by either of two relays.
fn line_with_twin_relays(school_count: Size, setup_cost: Int) -> Survey {
  var sites: List<survey.Site> = [sample_site("Town", :source)], links = List<survey.Link>()
  for _ in 0..school_count {
    (feeder, school) = (sites.size - 1, sites.size + 2)
    for relay in feeder + 1..school {
      sites.push(sample_site("Relay {relay}", :relay, setup_cost: setup_cost))
      links.append([sample_link(feeder, relay, needs_m: 0), sample_link(relay, school, needs_m: 0)])
    }

    sites.push(sample_site("School {school}", :school))
  }

  sample_survey(sites, links)
}

test "a line of schools with a choice of two relays at each hop is planned quickly" {
  expect is_settled_quickly(line_with_twin_relays(40, setup_cost: each(0, 500)))
}
