// Finds the districts that can be searched apart.
//
// Those are the ones whose feeder is the source, or is on a line from it. Such a feeder is the same
// number of hops from the source in every plan, so only its mast matters to its district.
part of problem

// A district includes any sites that lie beyond its loops.
pub fn Problem.districts(self) -> List<Offshoot> {
  var found = List<Offshoot>(), feeders: List<Size> = [@source]
  var is_taken = @ranges.map(range => not range.is_in_play())
  is_taken[@source] = true
  while feeders.pop() is some(feeder) {
    for arc in @nodes[feeder].arcs {
      if is_taken[arc.to] { continue }
      sites = @sites_joined_to(arc.to, is_taken)
      if sites[1..].any(site => @nodes[site].arcs.any(back => back.to == feeder)) {
        for site in sites { is_taken[site] = true }
        found.push(Offshoot { feeder, sites })
      } else {
        is_taken[arc.to] = true
        feeders.push(arc.to)
      }
    }
  }

  found
}

// `start`, and then the sites that it can reach without passing one that's taken.
fn Problem.sites_joined_to(self, start: Size, take is_taken: List<Bool>) -> List<Size> {
  var sites: List<Size> = [start], visited = 0
  is_taken[start] = true
  while visited < sites.size {
    for arc in @nodes[sites[visited]].arcs {
      if not replace(edit is_taken[arc.to], true) { sites.push(arc.to) }
    }

    visited += 1
  }

  sites
}
