// Small surveys for the tests of several modules.
import random
import ./beam { Allowances, Obstacle, RadioPath }
import ./radio { Radio }
import ./survey { HopLimit, Link, Role, Site, Survey }

pub fn sample_site(name: Str, role: Role, limit_m: Int = 12, setup_cost: Int = 0) -> Site {
  Site { name, role, mast_base: 100_000, mast_limit: limit_m * 1000, setup_cost }
}

// A 10 km link over one ridge. If that's halfway, the masts have to average just under `needs_m`.
// At full power its margin is 16.2 dB.
pub fn sample_link(
  near: Size,
  far: Size,
  needs_m: Int,
  ridge_km: Int = 5,
  power_dbm: F64 = 20.0,
) -> Link {
  dish = Radio { power_dbm, antenna_gain_dbi: 23.0, cable_loss_db: 1.0, sensitivity_dbm: -80.0 }
  path = RadioPath {
    length: 10_000_000,
    frequency: 5_800_000,
    allowances: Allowances { k_millionths: 1_333_000, fresnel_percent: 60 },
    obstacles: [
      Obstacle { at: ridge_km * 1_000_000, top: 91_700 + needs_m * 1000, feature: :ridge },
    ],
  }

  Link { near, far, near_radio: dish, far_radio: dish, path }
}

pub fn sample_survey(take sites: List<Site>, take links: List<Link>) -> Survey {
  source = sites.find_where(site => site.role is :source) else panic("a sample has a source")
  Survey {
    sites,
    source,
    links,
    section_height: 3000,
    mast_prices: [1000, 2200, 3600, 5200],
    required_margin: 15.0,
  }
}

// Schools that each link only to the source, over a ridge that needs masts averaging 6 m.
pub fn star(school_count: Size) -> Survey {
  schools = List.filled_by(school_count, index => sample_site("School {index}", :school))
  links = List.filled_by(school_count, index => sample_link(0, index + 1, needs_m: 6))
  sample_survey([sample_site("Town", :source)] + schools, links)
}

// It has relays, low limits, links that are weak, blocked or doubled, and ties among its prices.
pub fn random_survey(seed: u64, site_count: Size) -> Survey {
  var rng = random.new(seed)
  source = rng.below(site_count)
  var sites = List<Site>(), links = List<Link>(), mast_prices = List<survey.Rupees>()
  for site in 0..site_count {
    role: Role = if site == source { :source } else if rng.chance(0.25) { :relay } else { :school }
    sites.push(sample_site("Site {site}", role, rng.below(20), 100 * rng.below(3)))
  }

  for _ in 0..3 * site_count {
    (near, far) = (rng.below(site_count), rng.below(site_count))
    power_dbm = if rng.chance(0.1) { 18.0 } else { 20.0 }
    if near != far {
      links.push(sample_link(near, far, rng.between(2, 14), rng.between(1, 9), power_dbm))
    }
  }

  for _ in 0..4 { mast_prices.push(100 * rng.below(30)) }

  Survey { ..sample_survey(sites, links), mast_prices: mast_prices.sorted() }
}

// The same, but half of the sites are relays, and costs are so alike that many plans tie.
pub fn tied_survey(seed: u64, site_count: Size) -> Survey {
  hills = random_survey(seed, site_count)
  var rng = random.new(~seed)
  sites = hills.sites.map(site => {
    role: Role = if site.role is :source {
      :source
    } else if rng.chance(0.5) {
      :relay
    } else {
      :school
    }

    Site { ..site, role, mast_limit: 12_000, setup_cost: rng.below(2) }
  })

  Survey {
    ..hills,
    sites,
    mast_prices: List.filled_by(4, _ => survey.Rupees(rng.below(3))).sorted(),
  }
}

// A random survey, but each site after the first three hangs from an earlier one, by one link or
// two, so that there are long lines and some forks. The source is one of the three, which form a
// loop.
pub fn branching_survey(seed: u64, site_count: Size) -> Survey {
  hills = random_survey(seed, 3)
  var rng = random.new(~seed)
  var sites = copy hills.sites, links = List<Link>()
  for site in 0..3 {
    links.push(sample_link(site, (site + 1) % 3, rng.between(1, 6)))
  }

  for site in 3..site_count {
    role: Role = if rng.chance(0.25) { :relay } else { :school }
    sites.push(sample_site("Site {site}", role, rng.between(8, 14), 100 * rng.below(3)))
    feeder = if rng.chance(0.8) { site - 1 } else { rng.below(site) }
    for _ in 0..rng.between(1, 2) {
      (near, far) = if rng.chance(0.5) { (feeder, site) } else { (site, feeder) }
      links.push(sample_link(near, far, rng.between(1, 7), rng.between(1, 9)))
    }
  }

  Survey { ..hills, sites, links }
}

// A line of `line_size` sites from the source, and districts that each form a loop with its far
// end. Some form theirs further back, or at the end of a line of their own of up to `approach`
// sites.
pub fn valleys_survey(
  seed: u64,
  line_size: Size,
  district_sizes: [Int],
  approach: Size = 0,
) -> Survey {
  var rng = random.new(~seed)
  var hills = Survey { ..random_survey(seed, 1), sites: [sample_site("Town", :source)] }
  far_end = hills.add_line(edit rng, 0, line_size)
  for size in district_sizes {
    start = if rng.chance(0.7) { far_end } else { rng.between(0, far_end) }
    feeder = hills.add_line(edit rng, start, rng.between(0, approach))
    last = hills.add_line(edit rng, feeder, size)
    for site in [last, last - rng.below(size)] {
      hills.links.push(sample_link(site, feeder, rng.between(1, 10), rng.between(1, 9)))
    }
  }

  hills
}

// Returns the line's far end. The tallest masts clear every link in it.
fn Survey.add_line(edit self, edit rng: random.Rng, start: Size, size: Size) -> Size {
  var end = start
  for _ in 0..size {
    site = @sites.size
    role: Role = if rng.chance(0.25) { :relay } else { :school }
    @sites.push(sample_site("Site {site}", role, rng.between(9, 14), 100 * rng.below(3)))
    @links.push(sample_link(end, site, rng.between(1, 7), rng.between(1, 9)))
    end = site
  }

  end
}

// A random survey with each site at its own elevation. Some links are so short and so faint that a
// steep beam loses its margin.
pub fn uneven_survey(seed: u64, site_count: Size) -> Survey {
  hills = random_survey(seed, site_count)
  var rng = random.new(~seed)
  sites = hills.sites.map(site => Site { ..site, mast_base: 100_000 + rng.below(20_000) })
  links = hills.links.map(link => {
    level = if rng.chance(0.3) {
      short_link(link.near, link.far, rng.below(9000), rng.float())
    } else {
      link
    }

    tilted(level, sites[link.near].mast_base - 100_000, sites[link.far].mast_base - 100_000)
  })

  Survey { ..hills, sites, links }
}

// The same survey with limits on hops, from `lowest` to `highest`. Most schools share one, some
// have their own and some have none.
pub fn with_hop_limits(hills: Survey, seed: u64, highest: Int, lowest: Int = 1) -> Survey {
  var rng = random.new(seed ^ 1)
  usual = rng.between(lowest, highest)
  sites = hills.sites.map(site => {
    if site.role is not :school or rng.chance(0.2) { return site }
    Site {
      ..site,
      max_hops: HopLimit(if rng.chance(0.7) { usual } else { rng.between(lowest, highest) }),
    }
  })

  Survey { ..hills, sites }
}

// The same survey with a mast standing at about half of its sites, of any height that's allowed.
pub fn with_standing_masts(hills: Survey, seed: u64) -> Survey {
  var rng = random.new(seed ^ 2)
  sites = List.filled_by(hills.sites.size, site => {
    standing_sections = if rng.chance(0.5) { rng.between(0, hills.most_sections(site)) } else { 0 }
    Site { ..hills.sites[site], standing_sections }
  })

  Survey { ..hills, sites }
}

// A 30 m link over one tree. A level beam has `spare_db` more than a 15 dB margin.
pub fn short_link(near: Size, far: Size, tree_mm: Int, spare_db: F64) -> Link {
  link = sample_link(near, far, 0, power_dbm: spare_db - 31.74)
  tree = Obstacle { at: 15_000, top: 100_000 + tree_mm, feature: :trees }
  Link { ..link, path: RadioPath { ..link.path, length: 30_000, obstacles: [tree] } }
}

fn tilted(link: Link, near_rise: Int, far_rise: Int) -> Link {
  obstacles = link.path.obstacles.map(obstacle => {
    rise = near_rise + (far_rise - near_rise) * obstacle.at / link.path.length
    Obstacle { ..obstacle, top: obstacle.top + rise }
  })

  Link { ..link, path: RadioPath { ..link.path, obstacles } }
}
