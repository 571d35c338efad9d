// Checks every link again with the masts as they'll be built. It trusts nothing from the search,
// and is the only way to make the Plan that's reported.
import ./beam { Clearance }
import ./network { Network, works_as_built }
import ./radio { Decibels }
import ./reachable { hops_with_tallest_masts }
import ./routes { Join }
import ./survey { Link, Mounts, Survey }

// An `unbuilt` link would work, but one of its sites isn't in the network.
pub type Verdict = kept | blocked | weak | blocked_and_weak | unbuilt

// If either site isn't built, the figures are for the tallest masts that both could have.
pub data CheckedLink {
  verdict: Verdict,
  tops: Mounts,
  mounts: Mounts,
  margin: Decibels,
  clearance: Clearance,
  // If the ground governs, this is the tightest of any ridges and trees.
  ridge_or_tree: Clearance?,
}

// These lists are in the order of the survey's sites and links.
pub type Plan {
  // The sections in each site's mast, or none if the site isn't built.
  pub readonly masts: List<Size?>,
  // The link that brings the connection to each built site, other than the source.
  pub readonly feeds: List<Size?>,
  pub readonly hops: List<Size?>,
  pub readonly links: List<CheckedLink>,
}

pub table Flaw | message: Str {
  too_tall     | "a mast is over its site's limit"
  taken_down   | "a mast is lower than the one that stands"
  cut_off      | "a site is built but not connected"
  too_far      | "a school is more hops from the source than its limit"
  left_out     | "a school that could be connected is left out"
}

// Whether a link's figures and verdict are those of antennas on these masts.
spec fn CheckedLink.is_true_of(
  self,
  survey: Survey,
  link: Link,
  near_mast: Size?,
  far_mast: Size?,
) -> Bool {
  opaque

  antennas = survey.elevations(link, @mounts.near, @mounts.far) else return false
  is_built = near_mast is not none and far_mast is not none
  has_right_tops = if is_built {
    near_mast == @tops.near and far_mast == @tops.far
  } else {
    @tops.near == survey.most_sections(link.near) and @tops.far == survey.most_sections(link.far)
  }

  has_right_tops
    and @mounts.near <= @tops.near
    and @mounts.far <= @tops.far
    and (@mounts == @tops or not survey.is_working_beam(link, @tops.near, @tops.far))
    and link.margin_over(antennas.far - antennas.near) == @margin
    and @clearance == link.path.clearance(antennas)
    and @ridge_or_tree
      == (if @clearance.obstacle.feature is :ground {
        link.path.ridge_or_tree_clearance(antennas)
      } else {
        none
      })
    and (@verdict is :blocked | :blocked_and_weak) == (@clearance.spare < 0)
    and (@verdict is :weak | :blocked_and_weak) == (@margin < survey.required_margin)
}

fn check_link(survey: Survey, link: Link, near_mast: Size?, far_mast: Size?) -> CheckedLink {
  claim result.is_true_of(survey, link, near_mast, far_mast)
  claim (result.verdict is :kept)
    == (near_mast is some(near) and far_mast is some(far) and survey.can_carry(link, near, far))
  claim if result.verdict is :kept {
    result.clearance.spare >= 0 and result.margin >= survey.required_margin
  }

  tops = if near_mast is some(near) and far_mast is some(far) {
    Mounts { near, far }
  } else {
    Mounts { near: survey.most_sections(link.near), far: survey.most_sections(link.far) }
  }

  mounts = survey.mounts(link, tops.near, tops.far) else tops
  margin = survey.margin(link, mounts.near, mounts.far)
  antennas = survey.antennas(link, mounts.near, mounts.far)
  clearance = link.path.clearance(antennas)
  ridge_or_tree = if clearance.obstacle.feature is :ground {
    link.path.ridge_or_tree_clearance(antennas)
  } else {
    none
  }

  is_built = near_mast is not none and far_mast is not none
  verdict = judge(clearance.spare >= 0, margin >= survey.required_margin, is_built)
  CheckedLink { verdict, tops, mounts, margin, clearance, ridge_or_tree }
}

table judge(is_clear: Bool, has_signal: Bool, is_built: Bool) -> Verdict {
  false | false | _     => :blocked_and_weak
  false | true  | _     => :blocked
  true  | false | _     => :weak
  true  | true  | false => :unbuilt
  true  | true  | true  => :kept
}

spec fn is_fed(survey: Survey, plan: Plan, site: Size) -> Bool {
  index = plan.feeds[site] else return false
  link = survey.links[index]
  other = if site == link.far { link.near } else { link.far }
  plan.links[index].verdict is :kept
    and (site == link.near or site == link.far)
    and plan.hops[other] is some(fewer)
    and plan.hops[site] is some(more)
    and fewer < more
}

pub fn recheck(survey: Survey, masts: [Size?]) -> Plan {
  require masts.size == survey.sites.size

  // The plan has these masts, and they keep every limit, on heights and on hops. Nothing is taken
  // down, and the source is built.
  claim if succeeds {
    result.masts == masts and Network { masts, hops: result.hops }.is_allowed(survey)
  }

  // A link is kept exactly when it works with these masts.
  claim if succeeds {
    result.links.size == survey.links.size and every index, link in survey.links {
      (result.links[index].verdict is :kept) == works_as_built(survey, link, masts)
    }
  }

  // The margin, clearance and obstacles that will be printed are those of these masts.
  claim if succeeds {
    every index, link in survey.links {
      result.links[index].is_true_of(survey, link, masts[link.near], masts[link.far])
    }
  }

  // Each built site is fed over a kept link from one that's fewer hops from the source.
  claim if succeeds {
    every site, mast in masts {
      if mast is not none and site != survey.source { is_fed(survey, result, site) }
    }
  }

  // A site's hops are the fewest over the kept links, since none would bring it any nearer.
  claim if succeeds {
    result.hops[survey.source] == 0 and every index, link in survey.links {
      if result.links[index].verdict is :kept {
        result.hops[link.near] is some(near)
          and result.hops[link.far] is some(far)
          and (near - far).abs() <= 1
      }
    }
  }

  // A school is only left out if no allowed masts would connect it.
  claim if succeeds {
    every network: Network {
      every site, mast in masts {
        if network.is_allowed(survey) and mast is none and survey.sites[site].role is :school {
          network.masts[site] is none
        }
      }
    }
  }

  for site, mast in masts {
    sections = mast else continue
    if sections > survey.most_sections(site) { fail Flaw.too_tall }
    if sections < survey.sites[site].standing_sections { fail Flaw.taken_down }
  }

  links = survey.links.map(link => check_link(survey, link, masts[link.near], masts[link.far]))
  joins = List.filled_by(links.size, index => {
    link = survey.links[index]
    Join { near: link.near, far: link.far, works: links[index].verdict is :kept }
  })

  hops = routes.count_hops(List.filled(masts.size, none), survey.source, joins)
  possible_hops = hops_with_tallest_masts(survey)
  for site, mast in masts {
    is_needed = survey.sites[site].role is not :relay and possible_hops[site] is not none
    if mast is none and is_needed { fail Flaw.left_out }
    if mast is not none and hops[site] is none { fail Flaw.cut_off }
    if hops[site] is some(count) and survey.sites[site].max_hops is some(limit) and count > limit {
      fail Flaw.too_far
    }
  }

  feeds: List<Size?> =
    List.filled_by(masts.size, site => joins.find_where(join => join.feeds(site, hops)))
  Plan { masts, feeds, hops, links }
}
