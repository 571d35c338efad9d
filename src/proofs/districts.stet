part of districts

// Every plan whose feeder is above this level has its pairing.
spec fn is_covered_above(
  problem: Problem,
  district: Offshoot,
  pairings: [Pairing],
  level: Int,
) -> Bool {
  every rival: Rival {
    if problem.admits(rival, problem.ranges)
        and (rival.levels.get(district.feeder) else 0) > level {
      any pairing in pairings { problem.matches(district, pairing, rival) }
    }
  }
}
