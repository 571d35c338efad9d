// Finds a survey's cheapest masts. It folds away the sites that can be settled by themselves,
// searches the rest by branch and bound, and then unfolds the answer.
import ./branches { cheapest_levels }
import ./districts { fold_districts }
import ./network { Network }
import ./problem { Cost, Fold, Problem, masts_at, rupee_weight, weighted_bill }
import ./survey { Survey }

// Districts are only searched apart until halfway through the time limit, so that one that's too
// hard to settle can't leave the whole network with only its first plan.
pub type Deadline = halfway | time_limit

// No plan costs less than `rupees`, and none that costs just that has fewer than `relays`.
pub data Least { rupees: Int, relays: Int }

pub data Outcome {
  // The sections in each site's mast, or none if the site isn't built.
  masts: List<Size?>,
  // These are the masts' own figures unless the search was stopped.
  least: Least,
}

pub spec fn Least.is_beaten_by(self, survey: Survey, masts: [Size?]) -> Bool {
  survey.bill(masts) < @rupees
    or (survey.bill(masts) == @rupees and survey.relays_built(masts) < @relays)
}

pub spec fn builds_same_schools(survey: Survey, network: Network, masts: [Size?]) -> Bool {
  every index, site in survey.sites {
    if site.role is :school and masts.get(index) is some(some(_)) {
      network.masts.get(index) is some(some(_))
    }
  }
}

// However soon it's stopped, the masts connect every school that can be connected.
pub fn cheapest_masts(survey: Survey, is_past: fn(Deadline) -> Bool) -> Outcome {
  // No masts connect the same schools for less money, or for the same with fewer relays.
  claim every network: Network {
    if network.is_allowed(survey) and builds_same_schools(survey, network, result.masts) {
      not result.least.is_beaten_by(survey, network.masts)
    }
  }

  whole = Problem(survey)
  var folded = whole
  folds = fold_offshoots(edit folded, () => is_past(:halfway))
  found = cheapest_levels(folded, () => is_past(:time_limit))
  Outcome {
    masts: masts_at(survey, whole.unfold(folds, found.levels)),
    least: unweighted(survey, found.least_cost),
  }
}

// Returns the folds in the order that they were made.
fn fold_offshoots(edit problem: Problem, should_stop: fn() -> Bool) -> List<Fold> {
  claim problem.is_no_dearer_than(old problem)

  // Spurs need no search, and folding them first makes the districts smaller.
  var folds = problem.fold_spurs()
  folds += fold_districts(edit problem, should_stop)

  // That can leave new spurs: a line that led to a folded district is now a dead end, and the
  // source may have only one neighbour left.
  folds += problem.fold_spurs()
  folds
}

fn unweighted(survey: Survey, cost: Cost) -> Least {
  claim every network: Network {
    if network.is_allowed(survey) and cost <= weighted_bill(survey, network.masts) {
      not result.is_beaten_by(survey, network.masts)
    }
  }

  weight = rupee_weight(survey)
  Least { rupees: Int(cost.floor_div(weight)), relays: Int(cost.floor_mod(weight)) }
}
