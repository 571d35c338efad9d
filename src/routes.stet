// Which sites a set of links connects to the source, and in how many hops.

pub data Join { near: Size, far: Size, is_open: Bool }

// Whether the join brings the connection to `site` from a site that's fewer hops from the source.
pub fn Join.feeds(self, site: Size, hops: [Size?]) -> Bool {
  @is_open
    and ((site == @far and is_nearer(hops, @near, site))
      or (site == @near and is_nearer(hops, @far, site)))
}

fn is_nearer(hops: [Size?], first: Size, second: Size) -> Bool {
  hops.get(first) is some(some(fewer)) and hops.get(second) is some(some(more)) and fewer < more
}

// The fewest open joins between the source and each site, or none if there's no route.
pub fn count_hops(site_count: Size, source: Size, joins: [Join]) -> List<Size?> {
  require source < site_count
  require every join in joins { join.near < site_count and join.far < site_count }
  claim result.size == site_count and result[source] == 0

  // Following the feeds from any site that's counted leads back to the source.
  claim every site in 0..site_count {
    if site != source and result[site] is not none {
      any join in joins { join.feeds(site, result) }
    }
  }

  // No open join leads from a site that's counted to one that isn't.
  claim every join in joins {
    if join.is_open { (result[join.near] is none) == (result[join.far] is none) }
  }

  var hops: List<Size?> = List.filled(site_count, none)
  hops[source] = 0
  loop {
    var has_changed = false
    for join in joins {
      if not join.is_open { continue }
      if shorten(edit hops, join.near, join.far) or shorten(edit hops, join.far, join.near) {
        has_changed = true
      }
    }

    if not has_changed { return hops }
  }
}

// Routes `to` through `from` if that takes fewer hops, and returns whether it did.
fn shorten(edit hops: List<Size?>, from: Size, to: Size) -> Bool {
  before = hops[from] else return false
  if hops[to] is some(known) and known <= before + 1 { return false }
  hops[to] = before + 1
  true
}
