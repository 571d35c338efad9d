import graph

type SiteNumber = Int where 0 <= it < 6

test "hops match the library's shortest paths" (
  source: SiteNumber,
  drawn: List<(SiteNumber, SiteNumber, Bool)>,
) {
  joins = drawn.map(((near, far, works)) => Join { near, far, works })
  edges = joins.filter(join => join.works).map(join => (Int(join.near), Int(join.far)))
  network = graph.Network.undirected(6, edges) else panic("the sites exist")
  paths = network.shortest_paths([source], List.filled(edges.size, u32(1)))
  for site, hops in count_hops(List.filled(6, none), source, joins) {
    expect hops == paths.cost(site)
  }
}

test "only a working join from a nearer site is a feed" {
  hops: List<Size?> = [0, 1, 1, none]
  expect Join { near: 0, far: 1, works: true }.feeds(1, hops)
  expect Join { near: 1, far: 0, works: true }.feeds(1, hops)
  expect not Join { near: 0, far: 1, works: true }.feeds(0, hops)
  expect not Join { near: 0, far: 1, works: false }.feeds(1, hops)
  expect not Join { near: 2, far: 1, works: true }.feeds(1, hops)
  expect not Join { near: 3, far: 1, works: true }.feeds(1, hops)
}

test "a site that's over its limit isn't counted, and the next goes the long way round" {
  joins = [(0, 1), (1, 2), (2, 3), (1, 4), (4, 5), (5, 3)].map(((near, far)) => Join {
    near,
    far,
    works: true,
  })

  expect count_hops([none, 1, 2, 3, none, none], 0, joins) == [0, 1, 2, 3, 2, 3]
  expect count_hops([none, 1, 1, 4, none, none], 0, joins) == [0, 1, none, 4, 2, 3]
  expect count_hops([none, 1, 1, 3, none, none], 0, joins) == [0, 1, none, none, 2, 3]
}
