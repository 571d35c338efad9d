import ./samples { sample_link, sample_site, sample_survey }

fn two_sites(take school: Site) -> Survey {
  sample_survey([sample_site("Town", :source), school], [])
}

fn sections_within(limit_m: Int) -> Size {
  two_sites(sample_site("School", :school, limit_m)).most_sections(1)
}

test sections_within {
  0   => 0
  8   => 2
  9   => 3
  100 => 4  // There's no price for a taller mast.
}

test "a site costs its setup and the price of its whole mast" {
  hills = two_sites(sample_site("Hilltop", :relay, setup_cost: 500))
  expect hills.site_cost(1, 0) == 500 and hills.site_cost(1, 2) == 2700
}

test "one mast's height makes up for the other's" {
  hills = two_sites(sample_site("School", :school))
  link = sample_link(0, 1, needs_m: 6)
  (near, far) = (each(0..5), each(0..5))
  expect hills.link_works(link, near, far) == (near + far >= 4)
}

test "a clear link works with exactly the required margin, and not with less" {
  hills = two_sites(sample_site("School", :school))
  link = sample_link(0, 1, needs_m: 0)
  expect Survey { ..hills, required_margin: 16.2 }.link_works(link, 0, 0)
  expect not Survey { ..hills, required_margin: 16.3 }.link_works(link, 4, 4)
}

test "a steep beam is longer than the map says, uphill or down" {
  mast_base = 100_000 + each(7_500_000, -7_500_000)
  hills = two_sites(Site { ..sample_site("Peak", :school), mast_base })
  expect hills.margin(sample_link(0, 1, needs_m: 0)) == 14.3  // The beam is 12.5 km long.
}
