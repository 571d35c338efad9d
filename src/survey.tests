import ./samples { sample_link, sample_site, sample_survey, short_link }

fn two_sites(take school: Site) -> Survey {
  sample_survey([sample_site("Town", :source), school], [])
}

fn sections_within(limit_m: Int) -> Size {
  two_sites(sample_site("School", :school, limit_m)).most_sections(1)
}

test sections_within {
  0   => 0
  8   => 2
  9   => 3
  100 => 4  // There's no price for a taller mast.
}

test "a site costs its setup and the price of its whole mast" {
  hills = two_sites(sample_site("Hilltop", :relay, setup_cost: 500))
  expect hills.site_cost(1, 0) == 500 and hills.site_cost(1, 2) == 2700
}

test "only what's added to a standing mast is paid for, and the setup still is" {
  hills =
    two_sites(Site { ..sample_site("Hilltop", :relay, setup_cost: 500), standing_sections: 2 })
  expect [2, 3, 4].map(sections => hills.site_cost(1, Size(sections))) == [500, 1900, 3500]
  expect hills.total_cost([1, 3]) == 2900 and hills.total_cost([1, none]) == 1000
}

test "one mast's height makes up for the other's" {
  hills = two_sites(sample_site("School", :school))
  link = sample_link(0, 1, needs_m: 6)
  (near, far) = (each(0..5), each(0..5))
  expect hills.link_works(link, near, far) == (near + far >= 4)
}

test "a clear link works with exactly the required margin, and not with less" {
  hills = two_sites(sample_site("School", :school))
  link = sample_link(0, 1, needs_m: 0)
  expect Survey { ..hills, required_margin: 16.2 }.link_works(link, 0, 0)
  expect not Survey { ..hills, required_margin: 16.3 }.link_works(link, 4, 4)
}

test "a steep beam is longer than the map says, uphill or down" {
  mast_base = 100_000 + each(7_500_000, -7_500_000)
  hills = two_sites(Site { ..sample_site("Peak", :school), mast_base })
  expect hills.margin(sample_link(0, 1, needs_m: 0), 0, 0) == 14.3  // The beam is 12.5 km long.
}

test "an antenna comes down only as far as its margin needs, and not into the trees" {
  hills = two_sites(sample_site("School", :school))

  // A rise of 6 m costs this beam 0.17 dB, and one of 9 m costs 0.37.
  link = short_link(0, 1, tree_mm: 1000, spare_db: 0.2)
  expect hills.mounts(link, 4, 2) == Mounts { near: 4, far: 2 }
  expect hills.mounts(link, 4, 0) == Mounts { near: 2, far: 0 }
  expect hills.mounts(link, 1, 4) == Mounts { near: 1, far: 3 }

  wooded = short_link(0, 1, tree_mm: 4000, spare_db: 0.2)
  expect hills.mounts(wooded, 4, 0) is none
  expect hills.mounts(wooded, 4, 1) == Mounts { near: 3, far: 1 }
}

test "a mast at the lower site can give a link its margin, by levelling the beam" {
  hills = two_sites(Site { ..sample_site("School", :school), mast_base: each(85_000, 115_000) })
  link = short_link(0, 1, tree_mm: -20_000, spare_db: 0.1)
  expect not hills.link_works(link, 0, 0) and hills.link_can_work(link)
  expect hills.can_have_signal(link)
  expect not hills.can_have_signal(short_link(0, 1, tree_mm: -20_000, spare_db: 0.0))
}
