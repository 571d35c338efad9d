import ./samples { sample_link, sample_site, sample_survey }

fn valley() -> Survey {
  sample_survey(
    [
      sample_site("Town", :source),
      sample_site("Near", :school),
      sample_site("Far", :school),
      sample_site("Hidden", :school),
      sample_site("Hilltop", :relay),
    ],
    [
      sample_link(0, 1, needs_m: 3),
      sample_link(2, 1, needs_m: 3),
      sample_link(0, 2, needs_m: 6),
      sample_link(0, 2, needs_m: 0, power_dbm: 18.0),
      sample_link(2, 3, needs_m: 13, power_dbm: 18.0),
      sample_link(0, 4, needs_m: 12),
    ],
  )
}

test "a link is kept only if it has both clearance and margin" {
  checked = recheck(valley(), [0, 2, 0, none, none])
  expect checked.links.map(link => link.verdict)
    == [:kept, :kept, :blocked, :weak, :blocked_and_weak, :unbuilt]
  expect checked.links.map(link => link.clearance.spare) == [7, 7, -5993, 7, -993, 7]
  expect checked.feeds == [none, 0, 1, none, none]
}

test "a school with two routes is fed by the one with fewer hops" {
  checked = recheck(valley(), [2, 0, 2, none, none])
  expect checked.feeds == [none, 0, 2, none, none]
  expect checked.links[1].verdict is :kept
}

test "masts that break a rule are refused" {
  expect recheck(valley(), [0, 5, 0, none, none]) fails :too_tall
  expect recheck(valley(), [1, 1, 0, none, none]) fails :cut_off
  expect recheck(valley(), [0, 2, 0, 4, none]) fails :cut_off
  expect recheck(valley(), [0, 2, none, none, none]) fails :left_out
}

test "a site that's built keeps its standing sections, but needn't be built for them" {
  var hills = valley()
  hills.sites[1].standing_sections = 3
  hills.sites[4].standing_sections = 4
  expect recheck(hills, [0, 2, 0, none, none]) fails :taken_down
  expect recheck(hills, [0, 3, 0, none, none]).hops == [0, 1, 2, none, none]
}

test "the source is built even if it can reach no school" {
  alone = sample_survey([sample_site("Town", :source), sample_site("School", :school)], [])
  expect recheck(alone, [none, none]) fails :left_out
  expect recheck(alone, [0, none]).masts == [0, none]
}

test "a school has to be within its limit on hops, and is left out only if it can't be" {
  var hills = valley()
  hills.sites[2].max_hops = 1
  expect recheck(hills, [0, 2, 0, none, none]) fails :too_far
  expect recheck(hills, [0, 2, none, none, none]) fails :left_out
  expect recheck(hills, [2, 0, 2, none, none]).hops == [0, 1, 1, none, none]

  _ = hills.links.remove(2)
  expect recheck(hills, [4, 4, 4, none, none]) fails :too_far
  expect recheck(hills, [0, 2, none, none, none]).hops == [0, 1, none, none, none]
}
