// Takes the sites that have no choice of route out of a problem, before it's searched.
//
// A spur is a site with only one neighbour, its feeder. Its best mast follows from the feeder's, so
// its cost can be folded into the feeder's costs. That may leave the feeder a spur, so a whole line
// or tree of sites folds away, where the search would take exponential time. A spur is one hop
// further than its feeder, so its limit on hops is folded in too.
//
// A source with only one neighbour is a spur as well, once that neighbour has taken its place. So a
// line that leads from the source folds away from its start.
part of problem

// Returns the folds in the order that they were made.
pub fn Problem.fold_spurs(edit self) -> List<Fold> {
  claim @is_no_dearer_than(old self)

  var folds = List<Fold>()
  for start in 0..@nodes.size {
    var spur = start
    while spur != @source and @only_neighbour(spur) is some(feeder) {
      folds.push(@fold_spur(spur, feeder))
      spur = feeder
    }
  }

  while @only_neighbour(@source) is some(next) and @has_site_to_connect() {
    spur = @source
    @move_source(next)
    folds.push(@fold_spur(spur, next))
  }

  folds
}

fn Problem.only_neighbour(self, site: Size) -> Size? {
  claim if result is some(feeder) { @has_only_neighbour(site, feeder) }

  if not @is_in_play(site) { return none }
  arcs = @nodes[site].arcs
  feeder = (try arcs.first_where(arc => @is_in_play(arc.to))).to
  if feeder == site or arcs.any(arc => arc.to != feeder and @is_in_play(arc.to)) { return none }
  feeder
}

fn Problem.has_site_to_connect(self) -> Bool {
  any site, range in @ranges { site != @source and range.is_required() }
}

// Every route passes through the source's only neighbour, so it's one hop shorter from there.
fn Problem.move_source(edit self, next: Size) {
  proved require @has_only_neighbour(@source, next), @has_site_to_connect()
  claim @is_no_dearer_than(old self) and @is_spur(old @source, next)

  spec before = self
  @max_hops = @max_hops.map(limit => limit.map(hops => hops - 1))
  @max_hops[@source] = none
  @ranges[next].low = max(@ranges[next].low, 1)
  @source = next
  proof moving_loses_nothing(before, self)
}

fn Problem.fold_spur(edit self, spur: Size, feeder: Size) -> Fold {
  proved require @is_spur(spur, feeder)
  claim @is_no_dearer_than(old self) and @nodes.size == (old @nodes).size

  spec before = self
  if @ranges[spur].is_required() and @max_hops[spur] is some(limit) {
    @max_hops[feeder] = min(@max_hops[feeder] else limit, limit - 1)
    proof limit_loses_nothing(before, self, spur, feeder)
  }

  offshoot = Offshoot { feeder, sites: [spur] }
  pairings = @pairings(spur, feeder)
  proof spur_is_covered(self, offshoot, pairings)
  @fold(offshoot, pairings)
}

// Pairs each level of the feeder with the lowest that the spur can then have, if there's one.
fn Problem.pairings(self, spur: Size, feeder: Size) -> List<Pairing> {
  proved require @is_spur(spur, feeder)
  claim every level in 0..@nodes[feeder].costs.size { @is_paired(result, spur, feeder, level) }

  var found = List<Pairing>()
  for feeder_level, feeder_cost in @nodes[feeder].costs {
    spur_level = @lowest_level(spur, feeder, feeder_level) else continue
    found.push(Pairing {
      feeder_level,
      levels: [spur_level],
      cost: feeder_cost + @nodes[spur].costs[spur_level],
    })
  }

  found
}

fn Problem.lowest_level(self, spur: Size, feeder: Size, feeder_level: Int) -> Int? {
  proved require @is_spur(spur, feeder)
  claim if result is some(lowest) { 0 <= lowest <= @ranges[spur].high }
  claim every level in @ranges[spur].low..=@ranges[spur].high {
    if @can_pair(spur, level, feeder, feeder_level) { result is some(lowest) and lowest <= level }
  }

  range = @ranges[spur]
  if not range.is_required() { return 0 }
  for level in range.low..range.high + 1 {
    if @nodes[spur].arcs.any(arc => arc.to == feeder and feeder_level >= max(arc.needs[level], 1)) {
      return level
    }
  }

  none
}
