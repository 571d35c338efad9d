import ./samples { sample_link, sample_site, sample_survey }

test "a district hangs from the source or a line, and includes any loop that lies beyond its own" {
  loops = [(0, 1), (1, 2), (2, 0), (2, 3), (3, 4), (4, 2)]
  beyond_line = [(0, 5), (5, 0), (5, 6), (6, 7), (7, 8), (8, 6)]
  sites =
    List.filled_by(9, site => sample_site("Site {site}", if site == 0 { :source } else { :school }))
  links = (loops[..] + beyond_line).map(((near, far)) => sample_link(near, far, needs_m: 3))
  expect find_districts(Problem(sample_survey(sites, links)))
    == [Offshoot { feeder: 0, sites: [1, 2, 3, 4] }, Offshoot { feeder: 6, sites: [7, 8] }]
}
