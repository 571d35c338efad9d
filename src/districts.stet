// Searches districts apart, and folds them away. Searching them together would try every choice in
// one against every choice in the others.
//
// A district is an offshoot that forms a loop with its feeder, which is the source or is on a line
// from it. Such a feeder is the same number of hops from the source in every plan, so only its mast
// matters to its district.
part proofs/districts

import ./bound { lower_bound }
import ./branches { cheapest_levels }
import ./problem { Fold, Offshoot, Pairing, Problem, Rival }

// Folds the easiest first. The hardest is left, since it then only has to be searched once.
pub fn fold_districts(edit problem: Problem, should_stop: fn() -> Bool) -> List<Fold> {
  claim problem.is_no_dearer_than(old problem)

  var districts = find_districts(problem)
  if districts.size < 2 or should_stop() { return [] }

  // A large district is easy if its masts already stand, so this counts those that have to go up.
  bound = lower_bound(problem, problem.ranges) else panic("a required site can be reached")
  districts.sort_by(
    district => district.sites.count(site => bound.levels[site] > problem.ranges[site].low)
  )
  _ = districts.pop()
  var folds = List<Fold>()
  for district in districts {
    if not problem.has_offshoot(district) { panic("a district links only to its feeder") }
    pairings = district_pairings(problem, district, should_stop) else break
    folds.push(problem.fold(district, pairings))
  }

  folds
}

// Pairs each level of the feeder with the district's cheapest levels, if any connect it. Returns
// none if it's stopped before it knows them all.
fn district_pairings(
  problem: Problem,
  district: Offshoot,
  should_stop: fn() -> Bool,
) -> List<Pairing>? {
  proved require problem.has_offshoot(district)
  claim if result is some(pairings) { problem.is_covered_by(district, pairings) }

  var pairings = List<Pairing>(), highest = problem.ranges[district.feeder].high
  while highest > 0 {
    invariant highest != 0 and highest <= problem.ranges[district.feeder].high
    invariant is_covered_above(problem, district, pairings, highest)

    if should_stop() { return none }
    alone = problem.offshoot_alone(district, highest)
    if lower_bound(alone, alone.ranges) is none { break }
    found = cheapest_levels(alone, should_stop)
    if not found.is_known_cheapest() { return none }

    // These levels serve any feeder down to the one that they need. If that's the lowest mast, they
    // stand for an unbuilt feeder too, which a district of relays alone may have.
    needed = found.levels[alone.source]
    lowest = if needed == 1 { 0 } else { needed }
    pairings += List.filled_by(highest - lowest + 1, step => Pairing {
      feeder_level: lowest + step,
      levels: found.levels[..alone.source],
      cost: problem.nodes[district.feeder].costs[lowest + step] + found.cost,
    })

    highest = lowest - 1
  }

  pairings
}

// A district includes any sites that lie beyond its loops.
fn find_districts(problem: Problem) -> List<Offshoot> {
  var found = List<Offshoot>(), feeders: List<Size> = [problem.source]
  var is_taken = problem.ranges.map(range => not range.is_in_play())
  is_taken[problem.source] = true
  while feeders.pop() is some(feeder) {
    for arc in problem.nodes[feeder].arcs {
      if is_taken[arc.to] { continue }
      sites = sites_joined_to(problem, arc.to, is_taken)
      if sites[1..].any(site => problem.nodes[site].arcs.any(back => back.to == feeder)) {
        for site in sites { is_taken[site] = true }
        found.push(Offshoot { feeder, sites })
      } else {
        is_taken[arc.to] = true
        feeders.push(arc.to)
      }
    }
  }

  found
}

// `start`, and then the sites that it can reach without passing one that's taken.
fn sites_joined_to(problem: Problem, start: Size, take is_taken: List<Bool>) -> List<Size> {
  var sites: List<Size> = [start], visited = 0
  is_taken[start] = true
  while visited < sites.size {
    for arc in problem.nodes[sites[visited]].arcs {
      if not replace(edit is_taken[arc.to], true) { sites.push(arc.to) }
    }

    visited += 1
  }

  sites
}
