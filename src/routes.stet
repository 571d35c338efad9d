// Which sites a set of links connects to the source, and in how many hops.
import ./survey { HopLimit }

pub data Join { near: Size, far: Size, works: Bool }

// Whether the join brings the connection to `site` from a site that's fewer hops from the source.
pub fn Join.feeds(self, site: Size, hops: [Size?]) -> Bool {
  @works
    and ((site == @far and is_nearer(hops, @near, site))
      or (site == @near and is_nearer(hops, @far, site)))
}

fn is_nearer(hops: [Size?], first: Size, second: Size) -> Bool {
  hops.get(first) is some(some(fewer)) and hops.get(second) is some(some(more)) and fewer < more
}

pub spec fn is_within(hops: Int, limit: HopLimit?) -> Bool {
  if limit is some(most) { hops <= most } else { true }
}

// Whether `to` is at most one hop further than `from`, unless that would be over its limit.
pub spec fn is_passed_on(hops: [Size?], limits: [HopLimit?], from: Size, to: Size) -> Bool {
  before = hops.get(from) else return true
  count = before else return true
  not is_within(count + 1, limits.get(to) else none)
    or (hops.get(to) is some(some(after)) and after <= count + 1)
}

// The fewest working joins between the source and each site, or none if there's no route within the
// site's limit. No route passes through a site that's left without one.
pub fn count_hops(limits: [HopLimit?], source: Size, joins: [Join]) -> List<Size?> {
  require source < limits.size
  require every join in joins { join.near < limits.size and join.far < limits.size }
  claim result.size == limits.size and result[source] == 0
  claim every site, hops in result {
    if hops is some(count) { is_within(count, limits[site]) }
  }

  // Following the feeds from any site that's counted leads back to the source.
  claim every site in 0..limits.size {
    if site != source and result[site] is not none {
      any join in joins { join.feeds(site, result) }
    }
  }

  // No working join would bring a site nearer, or within its limit.
  claim every join in joins {
    if join.works {
      is_passed_on(result, limits, join.near, join.far)
        and is_passed_on(result, limits, join.far, join.near)
    }
  }

  var hops: List<Size?> = List.filled(limits.size, none)
  hops[source] = 0
  loop {
    var has_changed = false
    for join in joins {
      if not join.works { continue }
      if shorten(edit hops, limits, join.near, join.far)
          or shorten(edit hops, limits, join.far, join.near) {
        has_changed = true
      }
    }

    if not has_changed { return hops }
  }
}

// Routes `to` through `from` if that takes fewer hops and is within its limit, and returns whether
// it did.
fn shorten(edit hops: List<Size?>, limits: [HopLimit?], from: Size, to: Size) -> Bool {
  before = hops[from] else return false
  if hops[to] is some(known) and known <= before + 1 { return false }
  if limits[to] is some(limit) and before >= limit { return false }
  hops[to] = before + 1
  true
}
