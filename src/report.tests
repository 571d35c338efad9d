import ./samples { random_survey, sample_link, sample_site, sample_survey }

const every_table: Str = embed "../test/samples/every-table.txt"

test rupees {
  0          => "Rs 0"
  999        => "Rs 999"
  1000       => "Rs 1,000"
  12_345_678 => "Rs 1,23,45,678"
}

test spare_metres {
  -1   => "-0.01 m"
  0    => "0.00 m"
  1239 => "1.23 m"
}

test "every site and every link is accounted for once" {
  schools = ["Near", "Far", "Hidden", "Beyond", "Walled", "Faint", "Alone"].map(
    name => sample_site(name, :school)
  )
  hills = sample_survey(
    [sample_site("Town", :source, 13, setup_cost: 50)] + schools + [sample_site("Hilltop", :relay)],
    [
      sample_link(0, 1, needs_m: 3),
      sample_link(2, 1, needs_m: 3),
      sample_link(1, 2, needs_m: 2),
      sample_link(0, 2, needs_m: 6),
      sample_link(2, 3, needs_m: 13, power_dbm: 18.0),
      sample_link(3, 4, needs_m: 0),
      sample_link(0, 5, needs_m: 13),
      sample_link(0, 6, needs_m: 0, power_dbm: 18.0),
      sample_link(0, 8, needs_m: 12),
    ],
  )

  checked = plan.recheck(hills, [0, 2, 0, none, none, none, none, none, none])
  expect report(hills, checked, Least { rupees: 2250, relays: 0 }) == every_table
}

test "a plan isn't called the cheapest unless the search has shown that" {
  sites = [sample_site("Town", :source), sample_site("School", :school)]
  hills = sample_survey(sites, [sample_link(0, 1, needs_m: 6)])
  expect report(hills, plan.recheck(hills, [4, 0]), Least { rupees: 4400, relays: 0 }).lines()[1]
    == "Total cost: Rs 5,200, the cheapest found within the time limit (none can cost less than Rs 4,400)"
}

test "a plan says so if the search was stopped before it had settled the relays" {
  sites = [
    sample_site("Town", :source),
    sample_site("Hilltop", :relay),
    sample_site("School", :school),
  ]
  hills = sample_survey(sites, [sample_link(0, 1, needs_m: 0), sample_link(1, 2, needs_m: 0)])
  checked = plan.recheck(hills, [0, 0, 0])
  expect report(hills, checked, Least { rupees: 0, relays: 0 }).lines()[1]
    == "Total cost: Rs 0, the cheapest possible (the time limit stopped the search for fewer relays)"
  expect report(hills, checked, Least { rupees: 0, relays: 1 }).lines()[1]
    == "Total cost: Rs 0, the cheapest possible"
}

test "a school that's over its limit cuts off the sites behind it, whatever their own limits" {
  sites = [
    sample_site("Town", :source),
    sample_site("Near", :school),
    survey.Site { ..sample_site("Strict", :school), max_hops: 1 },
    survey.Site { ..sample_site("Just", :school), max_hops: 3 },
    survey.Site { ..sample_site("Short", :school), max_hops: 3 },
    sample_site("Free", :school),
    sample_site("Hilltop", :relay),
    survey.Site { ..sample_site("Alone", :school), max_hops: 1 },
  ]
  hills = sample_survey(sites, List.filled_by(6, site => sample_link(site, site + 1, needs_m: 0)))
  checked = plan.recheck(hills, [0, 0, none, none, none, none, none, none])
  expect unreachable_table(hills, checked).lines()[3..] == [
    "Strict  it needs 2 hops, and its limit is 1",
    "Just    every route that's short enough passes through an unreachable school",
    "Short   it needs 4 hops, and its limit is 3",
    "Free    every route that's short enough passes through an unreachable school",
    "Alone   it has no candidate link",
  ]
  expect unbuilt_relay_table(hills, checked).lines()[3..]
    == ["Hilltop  its working links lead only to other unreachable sites"]
}

test "the sections to add are shown if any mast stands, even at a site that isn't built" {
  sites = [
    sample_site("Town", :source),
    sample_site("School", :school),
    sample_site("Hilltop", :relay),
  ]
  var hills = sample_survey(sites, [sample_link(0, 1, needs_m: 6)])
  hills.sites[2].standing_sections = 1
  expect mast_table(hills, plan.recheck(hills, [3, 1, none])).lines()[2..] == [
    "Site    Role    Sections  New  Mast  Limit      Cost  Hops  Serves  Fed from",
    "Town    source         3    3   9 m   12 m  Rs 3,600     0       1  -",
    "School  school         1    1   3 m   12 m  Rs 1,000     1       1  Town",
  ]

  hills.sites[0].standing_sections = 2
  expect mast_table(hills, plan.recheck(hills, [3, 1, none])).lines()[3]
    == "Town    source         3    1   9 m   12 m  Rs 1,400     0       1  -"
}

test "the price list is mentioned just if some site's limit allows more sections than it has" (
  seed: u64,
) {
  var hills = random_survey(seed, each(1..4))
  hills.mast_prices.truncate(each(0..=4))
  outcome = search.cheapest_masts(hills, _ => false)
  third_line = report(hills, plan.recheck(hills, outcome.masts), outcome.least).lines()[2]
  is_short = hills.sites.any(site => site.mast_limit / 3000 > hills.mast_prices.size)
  expect third_line.starts_with("No mast over {3 * hills.mast_prices.size} m was tried") == is_short
}
