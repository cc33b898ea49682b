// Counts the requests and the explorer's own time, on problems where every solution is a
// compromise.

import random
import tradeoff { Answer, Explorer, Range, Region, Solution }

const highest_score = 1_000_000

// Returns different points with the same total, so that none beats another, in order.
fn compromises(objectives: Size, count: Size) -> List<List<Int>> {
  var rng = random.new(1), points = Set<List<Int>>()
  while points.size < count {
    scores = List.filled_by(objectives - 1, _ => rng.below(highest_score))
    points.add(scores + [-scores.sum()])
  }

  points.keys().sorted()
}

fn solve(points: [List<Int>], request: Region) -> Answer<Int> {
  first = request.ranges[0]
  for at in points.partition_point(scores => scores[0] < first.low)..points.size {
    if points[at][0] > first.high { break }
    if request.contains(points[at]) { return :found(Solution { scores: points[at], plan: at }) }
  }

  :none_exists
}

fn measure(objectives: Size, count: Size) {
  points = compromises(objectives, count)
  limits = List.filled(objectives - 1, Range { low: 0, high: highest_score })
    + [Range { low: -objectives * highest_score, high: 0 }]
  var explorer = Explorer<Int>.new(limits), requests = 0, spent = 0s
  while explorer.next_request() is some(request) {
    answer = solve(points, request)
    start = Clock.monotonic()
    explorer.answer(request, answer)
    spent += Clock.monotonic() - start
    requests += 1
  }

  if explorer.front().map(solution => solution.scores) != points { panic("the front is wrong") }
  Console.print(
    "{objectives} objectives, {count} compromises: {requests} requests, {spent.ms()} ms"
  )
}

fn main() {
  for (objectives, count) in [(2, 10_000), (3, 10_000), (4, 1000), (5, 300), (6, 100), (8, 60)] {
    measure(objectives, count)
  }
}
