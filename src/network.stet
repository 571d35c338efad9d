// What makes a choice of masts allowed. The claims measure the search and the recheck against this,
// and the code never uses it.
import ./survey { Link, Survey }

// Masts that could be built, with a count for each site that falls along its route to the source.
// So no site is more hops from the source than its count.
pub data Network { masts: List<Size?>, hops: List<Size?> }

pub spec fn works_as_built(survey: Survey, link: Link, masts: [Size?]) -> Bool {
  masts.get(link.near) is some(some(near))
    and masts.get(link.far) is some(some(far))
    and survey.can_carry(link, near, far)
}

pub spec fn leads_nearer(link: Link, site: Int, hops: [Size?]) -> Bool {
  other = if site == link.far { link.near } else { link.far }
  (site == link.near or site == link.far)
    and hops.get(other) is some(some(fewer))
    and hops.get(site) is some(some(more))
    and fewer < more
}

// The source is built, each mast keeps its standing sections and is within its limit, and each
// built site is connected within any limit on its hops.
pub spec fn Network.is_allowed(self, survey: Survey) -> Bool {
  @masts.size == survey.sites.size
    and @masts[survey.source] is not none
    and every site, mast in @masts {
      if mast is some(sections) {
        survey.allows(site, sections)
          and survey.allows_hops(site, depth(@hops, site))
          and (site == survey.source or any link in survey.links {
            works_as_built(survey, link, @masts) and leads_nearer(link, site, @hops)
          })
      }
    }
}

pub spec fn depth(hops: [Size?], site: Int) -> Int {
  if hops.get(site) is some(some(count)) { count } else { 0 }
}
