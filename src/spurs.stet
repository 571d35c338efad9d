// Takes the sites that have no choice of route out of a problem, before it's searched.
//
// A spur is a site with only one neighbour, its feeder. Its best mast follows from the feeder's, so
// its cost can be folded into the feeder's costs. That may leave the feeder a spur, so a whole line
// or tree of sites folds away, where the search would take exponential time. A spur is one hop
// further than its feeder, so its limit on hops is folded in too.
//
// A source with only one neighbour is a spur as well, once that neighbour has taken its place. So a
// line that leads from the source folds away from its start.
part of problem

// Levels for a feeder and its spur that connect the spur if it's built, and what both then cost.
data Pairing { feeder_level: Int, spur_level: Int, cost: Cost }

// `best[n]` is the cheapest pairing whose feeder is at level n or higher.
pub type Fold { spur: Size, feeder: Size, best: List<Pairing> }

// A site that's been folded away, or that nothing can reach, has no level but 0.
pub fn Problem.is_open(self, site: Size) -> Bool { @ranges[site].high > 0 }

// Returns the folds in the order that they were made.
pub fn Problem.fold_spurs(edit self) -> List<Fold> {
  claim @is_no_dearer_than(old self)

  var folds = List<Fold>()
  for start in 0..@nodes.size {
    var spur = start
    while spur != @source and @only_neighbour(spur) is some(feeder) {
      folds.push(@fold(spur, feeder))
      spur = feeder
    }
  }

  while @only_neighbour(@source) is some(next) and @has_site_to_connect() {
    spur = @source
    @move_source(next)
    folds.push(@fold(spur, next))
  }

  folds
}

// Turns levels for the folded problem into levels for this one, which cost no more.
pub fn Problem.unfold(self, folds: [Fold], take levels: List<Int>) -> List<Int> {
  claim are_within(result, @ranges)

  for fold in reverse folds {
    pairing = fold.best[levels[fold.feeder]]
    levels[fold.feeder] = pairing.feeder_level
    levels[fold.spur] = pairing.spur_level
  }

  if not @contains(levels.map(level => Range { low: level, high: level })) {
    panic("a pairing's levels are within their sites' ranges")
  }

  // A feeder that went up for its spur may let another mast come down.
  @trim(edit levels)
  levels
}

fn Problem.only_neighbour(self, site: Size) -> Size? {
  claim if result is some(feeder) { @has_only_neighbour(site, feeder) }

  if not @is_open(site) { return none }
  arcs = @nodes[site].arcs
  feeder = (try arcs.first_where(arc => @is_open(arc.to))).to
  if feeder == site or arcs.any(arc => arc.to != feeder and @is_open(arc.to)) { return none }
  feeder
}

fn Problem.has_site_to_connect(self) -> Bool {
  any site, range in @ranges { site != @source and range.low > 0 }
}

// Every route passes through the source's only neighbour, so it's one hop shorter from there.
fn Problem.move_source(edit self, next: Size) {
  proved require @has_only_neighbour(@source, next), @has_site_to_connect()
  claim @is_no_dearer_than(old self) and @is_spur(old @source, next)

  spec before = self
  @max_hops = @max_hops.map(limit => limit.map(hops => hops - 1))
  @max_hops[@source] = none
  @ranges[next].low = max(@ranges[next].low, 1)
  @source = next
  proof moving_loses_nothing(before, self)
}

fn Problem.fold(edit self, spur: Size, feeder: Size) -> Fold {
  proved require @is_spur(spur, feeder)
  claim @is_no_dearer_than(old self) and @nodes.size == (old @nodes).size

  spec before = self
  best = cheapest_from_each_level(@pairings(spur, feeder), @nodes[feeder].costs.size)
  @nodes[feeder].costs = best.map(pairing => pairing.cost)
  @nodes[spur].costs = List.filled(@nodes[spur].costs.size, 0)
  if @ranges[spur].low > 0 {
    @ranges[feeder].low = max(@ranges[feeder].low, 1)
    if @max_hops[spur] is some(limit) {
      @max_hops[feeder] = min(@max_hops[feeder] else limit, limit - 1)
    }
  }

  @ranges[spur] = Range { low: 0, high: 0 }
  proof folding_loses_nothing(before, self, spur, feeder)
  Fold { spur, feeder, best }
}

// Pairs each level of the feeder with the lowest that the spur can then have, if there's one.
fn Problem.pairings(self, spur: Size, feeder: Size) -> List<Pairing> {
  proved require @is_spur(spur, feeder)
  claim every level in 0..@nodes[feeder].costs.size { @is_paired(result, spur, feeder, level) }

  var found = List<Pairing>()
  for feeder_level, feeder_cost in @nodes[feeder].costs {
    spur_level = @lowest_level(spur, feeder, feeder_level) else continue
    found.push(Pairing {
      feeder_level,
      spur_level,
      cost: feeder_cost + @nodes[spur].costs[spur_level],
    })
  }

  found
}

fn Problem.lowest_level(self, spur: Size, feeder: Size, feeder_level: Int) -> Int? {
  proved require @is_spur(spur, feeder)
  claim if result is some(lowest) { 0 <= lowest <= @ranges[spur].high }
  claim every level in @ranges[spur].low..=@ranges[spur].high {
    if @can_pair(spur, level, feeder, feeder_level) { result is some(lowest) and lowest <= level }
  }

  Range { low, high } = @ranges[spur]
  if low == 0 { return 0 }
  for level in low..high + 1 {
    if @nodes[spur].arcs.any(arc => arc.to == feeder and feeder_level >= max(arc.needs[level], 1)) {
      return level
    }
  }

  none
}

// A feeder can always stand in for a lower one, which keeps its costs in order.
fn cheapest_from_each_level(pairings: [Pairing], level_count: Size) -> List<Pairing> {
  claim result.size == level_count
  claim every level, best in result { is_cheapest_from(best, pairings, level) }

  List.filled_by(level_count, level => {
    pairings.filter(pairing => pairing.feeder_level >= level).min_by(pairing => pairing.cost)
      else panic("the tallest mast feeds a spur that can be reached")
  })
}
