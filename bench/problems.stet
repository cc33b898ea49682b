// Problems where every solution is a compromise, and a solver for them.

import random
import tradeoff { Answer, Range, Region, Solution }

const highest_score = 1_000_000

// Returns different points with the same total, so that none beats another, in order.
pub fn compromises(objectives: Size, count: Size) -> List<List<Int>> {
  var rng = random.new(1), points = Set<List<Int>>()
  while points.size < count {
    scores = List.filled_by(objectives - 1, _ => rng.below(highest_score))
    points.add(scores + [-scores.sum()])
  }

  points.keys().sorted()
}

pub fn limits(objectives: Size) -> List<Range> {
  List.filled(objectives - 1, Range { low: 0, high: highest_score })
    + [Range { low: -objectives * highest_score, high: 0 }]
}

pub fn with_first_high(ranges: [Range], high: Int) -> List<Range> {
  [Range { low: ranges[0].low, high }] + ranges[1..]
}

// The points have to be in order. Unlike the tests' solver, this is quick with thousands of them.
pub fn solve(points: [List<Int>], request: Region) -> Answer<Int> {
  first = request.ranges[0]
  for at in points.partition_point(scores => scores[0] < first.low)..points.size {
    if points[at][0] > first.high { break }
    if request.contains(points[at]) { return :found(Solution { scores: points[at], plan: at }) }
  }

  :none_exists
}
