import ./problem { rupee_weight }
import ./samples { star }

test "replanning raises a shared mast once enough of its neighbours can come down" {
  problem = Problem(star(3))
  even: List<Int> = [3, 3, 3, 3]
  var search = Search { best: even, best_cost: problem.cost(even), problem }
  _ = search.replan_neighbourhoods(2, () => false)
  expect search.best == even
  _ = search.replan_neighbourhoods(3, () => false)
  expect search.best == [5, 1, 1, 1] and search.best_cost == 5200 * rupee_weight(star(3))
}
