// The survey as the search sees it: a level to choose at each site, and which pairs of levels make
// each link work. Level 0 leaves a site unbuilt, and level n builds it with n - 1 sections.
import ./plan
import ./survey { Link, Survey }

// One direction of a link. With this site at level n, the site `to` needs at least level needs[n],
// which is above its highest if no mast there would do.
pub data Arc { to: Size, needs: List<Int> }

// A higher level never costs less, and never needs more of a neighbour.
pub data Node { costs: List<Int>, arcs: List<Arc> }

// The levels that a site may take. It has to be connected unless 0 is one of them.
pub data Range { low: Int, high: Int }

pub data Problem { source: Size, nodes: List<Node>, ranges: List<Range> }

pub fn Problem.new(survey: Survey) -> Problem {
  var nodes = List<Node>(), ranges = List<Range>()
  for site, hops in plan.hops_with_tallest_masts(survey) {
    high = survey.most_sections(site) + 1
    costs = List.filled_by(high + 1, level => if level == 0 {
      0
    } else {
      survey.site_cost(site, level - 1)
    })

    nodes.push(Node { costs, arcs: [] })

    low = if survey.sites[site].role is :relay { 0 } else { 1 }
    ranges.push(if hops is none { Range { low: 0, high: 0 } } else { Range { low, high } })
  }

  for link in survey.links {
    if not survey.link_can_work(link) { continue }
    outward = far_levels_needed(survey, link)
    back = List.filled_by(
      nodes[link.far].costs.size,
      level => outward.partition_point(need => need > level),
    )
    nodes[link.near].arcs.push(Arc { to: link.far, needs: outward })
    nodes[link.far].arcs.push(Arc { to: link.near, needs: back })
  }

  Problem { source: survey.source, nodes, ranges }
}

// The far mast can only come down as the near one goes up, so one walk finds every step.
fn far_levels_needed(survey: Survey, link: Link) -> List<Int> {
  var far_sections = survey.most_sections(link.far) + 1
  var needs: List<Int> = [far_sections + 1]
  for near_sections in 0..=survey.most_sections(link.near) {
    while far_sections > 0 and survey.link_works(link, near_sections, far_sections - 1) {
      far_sections -= 1
    }

    needs.push(far_sections + 1)
  }

  needs
}

pub fn sections_at(level: Int) -> Size? {
  if level == 0 { none } else { level - 1 }
}

pub fn Problem.cost(self, levels: [Int]) -> Int {
  var total = 0
  for site, level in levels { total += @nodes[site].costs[level] }
  total
}

// Whether these levels connect every site that has to be connected.
pub fn Problem.connects(self, levels: [Int]) -> Bool {
  var is_reached = List.filled(@nodes.size, false)
  var pending: List<Size> = [@source]
  is_reached[@source] = true
  while pending.pop() is some(site) {
    for arc in @nodes[site].arcs {
      if not is_reached[arc.to] and levels[arc.to] >= arc.needs[levels[site]] {
        is_reached[arc.to] = true
        pending.push(arc.to)
      }
    }
  }

  for site, range in @ranges {
    if range.low > 0 and not is_reached[site] { return false }
  }

  true
}

// Lowers each mast as far as it can go without cutting off a school, the dearest first.
pub fn Problem.trim(self, edit levels: List<Int>) {
  order =
    List.filled_by(levels.size, site => site).sorted_by(site => -@nodes[site].costs[levels[site]])
  for site in order {
    while levels[site] > @ranges[site].low {
      levels[site] -= 1
      if not @connects(levels) {
        levels[site] += 1
        break
      }
    }
  }
}
