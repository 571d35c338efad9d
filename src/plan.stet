// Checks every link again with the masts as they'll be built. It trusts nothing from the search,
// and is the only way to make the Plan that's reported.
import ./beam { Clearance }
import ./radio { Decibels }
import ./routes { Join }
import ./survey { Link, Mounts, Survey }

// An `unbuilt` link would work, but one of its sites isn't in the network.
pub type Verdict = kept | blocked | weak | blocked_and_weak | unbuilt

// If either site isn't built, the figures are for the tallest masts that both could have.
pub data CheckedLink {
  verdict: Verdict,
  tops: Mounts,
  mounts: Mounts,
  margin: Decibels,
  clearance: Clearance,
}

// These lists are in the order of the survey's sites and links.
pub type Plan {
  // The sections in each site's mast, or none if the site isn't built.
  pub readonly masts: List<Size?>,
  // The link that brings the connection to each built site, other than the source.
  pub readonly feeds: List<Size?>,
  pub readonly hops: List<Size?>,
  pub readonly links: List<CheckedLink>,
}

pub table Flaw | message: Str {
  too_tall     | "a mast is over its site's limit"
  cut_off      | "a site is built but not connected"
  left_out     | "a school that could be connected is left out"
}

// Each site's hops from the source if every mast were as tall as it may be.
pub fn hops_with_tallest_masts(survey: Survey) -> List<Size?> {
  claim result.size == survey.sites.size and result[survey.source] == 0

  // No masts can make a link work between a site that's counted and one that isn't.
  claim every link in survey.links {
    if survey.link_can_work(link) { (result[link.near] is none) == (result[link.far] is none) }
  }

  joins = survey.links.map(link => {
    Join { near: link.near, far: link.far, is_open: survey.link_can_work(link) }
  })

  routes.count_hops(survey.sites.size, survey.source, joins)
}

fn check_link(survey: Survey, link: Link, near_mast: Size?, far_mast: Size?) -> CheckedLink {
  claim (result.verdict is :kept)
    == (near_mast is some(near) and far_mast is some(far) and survey.link_works(link, near, far))
  claim if result.verdict is :kept {
    result.clearance.spare >= 0 and result.margin >= survey.required_margin
  }

  tops = if near_mast is some(near) and far_mast is some(far) {
    Mounts { near, far }
  } else {
    Mounts { near: survey.most_sections(link.near), far: survey.most_sections(link.far) }
  }

  mounts = survey.mounts(link, tops.near, tops.far) else tops
  margin = survey.margin(link, mounts.near, mounts.far)
  clearance = link.path.clearance(survey.antennas(link, mounts.near, mounts.far))
  is_built = near_mast is not none and far_mast is not none
  verdict = judge(clearance.spare >= 0, margin >= survey.required_margin, is_built)
  CheckedLink { verdict, tops, mounts, margin, clearance }
}

table judge(is_clear: Bool, has_signal: Bool, is_built: Bool) -> Verdict {
  false | false | _     => :blocked_and_weak
  false | true  | _     => :blocked
  true  | false | _     => :weak
  true  | true  | false => :unbuilt
  true  | true  | true  => :kept
}

spec fn works_as_built(survey: Survey, link: Link, masts: [Size?]) -> Bool {
  masts[link.near] is some(near)
    and masts[link.far] is some(far)
    and survey.link_works(link, near, far)
}

spec fn is_fed(survey: Survey, plan: Plan, site: Size) -> Bool {
  index = plan.feeds[site] else return false
  link = survey.links[index]
  other = if site == link.far { link.near } else { link.far }
  plan.links[index].verdict is :kept
    and (site == link.near or site == link.far)
    and plan.hops[other] is some(fewer)
    and plan.hops[site] is some(more)
    and fewer < more
}

pub fn recheck(survey: Survey, masts: [Size?]) -> Plan {
  require masts.size == survey.sites.size
  claim if succeeds { result.masts == masts }
  claim if succeeds {
    every site, mast in masts {
      if mast is some(sections) {
        sections * survey.section_height <= survey.sites[site].mast_limit
      }
    }
  }

  // A link is kept exactly when it works with these masts.
  claim if succeeds {
    result.links.size == survey.links.size and every index, link in survey.links {
      (result.links[index].verdict is :kept) == works_as_built(survey, link, masts)
    }
  }

  // Each built site is fed over a kept link from one that's fewer hops from the source.
  claim if succeeds {
    every site, mast in masts {
      if mast is not none and site != survey.source { is_fed(survey, result, site) }
    }
  }

  // A school is only left out if the tallest masts wouldn't connect it either.
  claim if succeeds {
    every site, mast in masts {
      if mast is none and survey.sites[site].role is :school {
        hops_with_tallest_masts(survey)[site] is none
      }
    }
  }

  for site, mast in masts {
    if mast is some(sections) and sections > survey.most_sections(site) { fail Flaw.too_tall }
  }

  links = survey.links.map(link => check_link(survey, link, masts[link.near], masts[link.far]))
  joins = List.filled_by(links.size, index => {
    link = survey.links[index]
    Join { near: link.near, far: link.far, is_open: links[index].verdict is :kept }
  })

  hops = routes.count_hops(masts.size, survey.source, joins)
  possible_hops = hops_with_tallest_masts(survey)
  for site, mast in masts {
    is_needed = survey.sites[site].role is not :relay and possible_hops[site] is not none
    if mast is none and is_needed { fail Flaw.left_out }
    if mast is not none and hops[site] is none { fail Flaw.cut_off }
  }

  feeds: List<Size?> =
    List.filled_by(masts.size, site => joins.find_where(join => join.feeds(site, hops)))
  Plan { masts, feeds, hops, links }
}
