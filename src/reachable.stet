// Which sites any masts within the limits could connect, and in how few hops.
part proofs/reachable

import ./network { Network, depth, leads_nearer, works_as_built }
import ./routes { Join }
import ./survey { Link, Survey }

// Each site's hops from the source if every mast were as tall as it may be. A school that would be
// over its limit isn't counted, and carries nobody's connection.
pub fn hops_with_tallest_masts(survey: Survey) -> List<Size?> {
  claim result.size == survey.sites.size and result[survey.source] == 0

  // No masts can make a link work that would bring a site nearer, or within its limit.
  claim is_closed(survey, result)
  claim is_traceable(survey, result)

  // So no masts within the limits connect a site that isn't counted.
  claim every network: Network {
    every site in 0..survey.sites.size {
      if network.is_allowed(survey) and result[site] is none { network.masts[site] is none }
    }
  } by {
    built_is_counted(survey, result, network, site)
  }

  // And the tallest masts do connect every site that is.
  claim tallest_network(survey, result).is_allowed(survey)

  limits = survey.sites.map(site => site.max_hops)
  routes.count_hops(limits, survey.source, possible_joins(survey))
}

// The fewest hops that any masts could give each site, if no school had a limit on them.
pub fn fewest_hops_without_limits(survey: Survey) -> List<Size?> {
  routes.count_hops(List.filled(survey.sites.size, none), survey.source, possible_joins(survey))
}

fn possible_joins(survey: Survey) -> List<Join> {
  survey.links.map(link => {
    Join { near: link.near, far: link.far, works: survey.link_can_work(link) }
  })
}

pub proof fn raising_limits_loses_no_site(before: Survey, after: Survey, site: Size) {
  require has_raised_limits(before, after), site < before.sites.size
  claim if hops_with_tallest_masts(before) returns old_hops {
    if hops_with_tallest_masts(after) returns new_hops {
      old_hops[site] is none or new_hops[site] is not none
    }
  }

  if hops_with_tallest_masts(before) returns old_hops {
    if hops_with_tallest_masts(after) returns new_hops {
      stays_counted(before, after, old_hops, new_hops, site)
    }
  }
}

pub spec fn has_raised_limits(before: Survey, after: Survey) -> Bool {
  identical(after.links, before.links)
    and after.source == before.source
    and after.section_height == before.section_height
    and after.required_margin == before.required_margin
    and after.mast_prices.size >= before.mast_prices.size
    and after.sites.size == before.sites.size
    and every index, site in before.sites {
      after.sites[index].mast_base == site.mast_base
        and after.sites[index].mast_limit >= site.mast_limit
        and (if after.sites[index].max_hops is some(raised) {
          site.max_hops is some(limit) and raised >= limit
        } else {
          true
        })
    }
}
