part of reachable

pub spec fn works_at_tallest(survey: Survey, link: Link) -> Bool {
  link.near < survey.sites.size
    and link.far < survey.sites.size
    and survey.can_carry(link, survey.most_sections(link.near), survey.most_sections(link.far))
}

spec fn is_passed_on(survey: Survey, hops: [Size?], from: Size, to: Size) -> Bool {
  if hops.get(from) is some(some(before)) and survey.allows_hops(to, before + 1) {
    hops.get(to) is some(some(after)) and after <= before + 1
  } else {
    true
  }
}

spec fn is_closed(survey: Survey, hops: [Size?]) -> Bool {
  hops.size == survey.sites.size and hops[survey.source] == 0 and every link in survey.links {
    if works_at_tallest(survey, link) {
      is_passed_on(survey, hops, link.near, link.far)
        and is_passed_on(survey, hops, link.far, link.near)
    }
  }
}

spec fn is_traceable(survey: Survey, hops: [Size?]) -> Bool {
  every site, count in hops {
    if count is not none and site != survey.source {
      survey.allows_hops(site, depth(hops, site)) and any link in survey.links {
        works_at_tallest(survey, link) and leads_nearer(link, site, hops)
      }
    }
  }
}

// The tallest masts, at just the sites that are counted.
spec fn tallest_network(survey: Survey, hops: [Size?]) -> Network {
  masts: List<Size?> = range_list(0, hops.size).map(site => {
    if hops[site] is none { none } else { survey.most_sections(site) }
  })

  Network { masts, hops }
}

proof fn built_is_counted(survey: Survey, hops: [Size?], network: Network, site: Int) {
  require is_closed(survey, hops), network.is_allowed(survey), 0 <= site < survey.sites.size
  decreases depth(network.hops, site)
  claim network.masts[site] is none
    or (hops[site] is some(count) and count <= depth(network.hops, site))

  feed = survey.links.first_where(
    link => works_as_built(survey, link, network.masts) and leads_nearer(link, site, network.hops)
  ) else return
  built_is_counted(survey, hops, network, if site == feed.far { feed.near } else { feed.far })
}

proof fn stays_counted(
  before: Survey,
  after: Survey,
  old_hops: [Size?],
  new_hops: [Size?],
  site: Int,
) {
  require has_raised_limits(before, after),
    is_traceable(before, old_hops),
    is_closed(after, new_hops)
  require 0 <= site < old_hops.size, old_hops.size == new_hops.size
  decreases depth(old_hops, site)
  claim if old_hops[site] is some(was) { new_hops[site] is some(count) and count <= was }

  feed = before.links.first_where(
    link => works_at_tallest(before, link) and leads_nearer(link, site, old_hops)
  ) else return
  stays_counted(
    before,
    after,
    old_hops,
    new_hops,
    if site == feed.far { feed.near } else { feed.far },
  )
  still_works(before, after, feed)
}

proof fn still_works(before: Survey, after: Survey, link: Link) {
  require has_raised_limits(before, after), works_at_tallest(before, link)
  claim works_at_tallest(after, link)
}
