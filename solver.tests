// The solver that's right, and the problems for it, which the tests share.

import random
import ./helpers { is_within, points_of, solution }
import ./tradeoff { Answer, Explorer, Region, Solution }

// README.md's problem. Each trip is scored by its cost and its hours.
pub const trips: List<Solution<Text>> = [
  Solution { scores: [30, 9], plan: "bus" },
  Solution { scores: [80, 6], plan: "car" },
  Solution { scores: [70, 4], plan: "train" },
  Solution { scores: [200, 1], plan: "plane" },
]

pub fn solutions_at(points: [List<Int>]) -> List<Solution<Text>> {
  points.map(scores => solution(scores))
}

// Picks, in order, about one in `one_in` of the points with a high total. Leaving out the others
// makes the objectives conflict, so the fronts are large and the searches are long.
// The hashes in replay.tests depend on exactly which points this picks.
pub fn conflicting_points(limits: Region, seed: Int, one_in: Int) -> List<List<Int>> {
  var rng = random.new(seed), feasible = List<List<Int>>()
  highest_total = limits.ranges.sum(range => range.high)
  for point in points_of(limits) {
    if 2 * point.sum() >= highest_total and rng.below(one_in) == 0 { feasible.push(point) }
  }

  feasible
}

// Answers with the least solution within the request. The solutions may be in any order.
pub fn right_answer(request: Region, solutions: [Solution<Text>]) -> Answer<Text> {
  allowed = solutions.filter(one => is_within(one.scores, request))
  least = allowed.min_by(one => one.scores) else return :none_exists
  :found(least)
}

// Answers rightly until the requests run out, and returns those requests.
pub fn finish(edit explorer: Explorer<Text>, solutions: [Solution<Text>]) -> List<Region> {
  var requests = List<Region>()
  while explorer.next_request() is some(request) {
    explorer.answer(request, right_answer(request, solutions))
    requests.push(request)
  }

  requests
}
