// Takes an offshoot out of a problem. Its best masts follow from its feeder's, so their cost can be
// folded into the feeder's costs.
part of problem

// Levels for a feeder and for its offshoot's sites, which connect them, and what they all cost.
pub data Pairing { feeder_level: Int, levels: List<Int>, cost: Cost }

// `best[n]` is the cheapest pairing whose feeder is at level n or higher.
pub type Fold { offshoot: Offshoot, best: List<Pairing> }

pub fn Problem.fold(edit self, take offshoot: Offshoot, pairings: [Pairing]) -> Fold {
  proved require @has_offshoot(offshoot), @is_covered_by(offshoot, pairings)
  claim @is_no_dearer_than(old self) and @nodes.size == (old @nodes).size

  spec before = self
  feeder = offshoot.feeder
  best = cheapest_from_each_level(pairings, @nodes[feeder].costs.size)
  @nodes[feeder].costs = best.map(pairing => pairing.cost)
  if offshoot.sites.any(site => @ranges[site].is_required()) {
    @ranges[feeder].low = max(@ranges[feeder].low, 1)
  }

  @close(offshoot.sites)
  proof folding_loses_nothing(before, self, offshoot, pairings)
  Fold { offshoot, best }
}

fn Problem.close(edit self, sites: [Size]) {
  proved require every site in sites { site < @nodes.size and site != @source }
  claim @has_closed(old self, sites)

  for index, site in sites {
    invariant @has_closed(old self, sites[..index])

    @nodes[site].costs = List.filled(@nodes[site].costs.size, 0)
    @ranges[site] = Range { low: 0, high: 0 }
  }
}

// A feeder can always stand in for a lower one, which keeps its costs in order.
fn cheapest_from_each_level(pairings: [Pairing], level_count: Size) -> List<Pairing> {
  claim result.size == level_count
  claim every level, best in result { is_cheapest_from(best, pairings, level) }

  List.filled_by(level_count, level => {
    best = pairings.min_by(pairing => (pairing.feeder_level < level, pairing.cost))
    if best is some(pairing) and pairing.feeder_level >= level { return pairing }
    panic("the tallest mast feeds sites that can be reached")
  })
}

// Turns levels for the folded problem into levels for this one, which cost no more.
pub fn Problem.unfold(self, folds: [Fold], take levels: List<Int>) -> List<Int> {
  claim are_within(result, @ranges)

  for fold in reverse folds {
    pairing = fold.best[levels[fold.offshoot.feeder]]
    levels[fold.offshoot.feeder] = pairing.feeder_level
    for index, site in fold.offshoot.sites { levels[site] = pairing.levels[index] }
  }

  if not @contains(levels.map(level => Range { low: level, high: level })) {
    panic("a pairing's levels are within their sites' ranges")
  }

  // A feeder that went up for its offshoot may let another mast come down.
  @trim(edit levels)
  levels
}
