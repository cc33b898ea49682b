// Whole searches, with a solver that tries every solution, compared with a plain model.

import random
import ./helpers { SmallBox, SmallPoint, box, is_no_worse, points_of, points_of_all }
import ./tradeoff { Explorer, Region, Solution }

// The front by its definition.
fn plain_front(feasible: [List<Int>]) -> List<List<Int>> {
  var front = feasible
    .filter(scores => not feasible.any(other => other != scores and is_no_worse(other, scores)))
    .sorted()
  front.dedup()
  front
}

// Runs a search, and checks it after every answer. The model is a list of the points that nothing
// is known about. A solution's plan is its position in `feasible`.
fn check_search(limits: Region, feasible: [List<Int>]) {
  var explorer = Explorer<Int>.new(limits.ranges), unknown = points_of(limits)
  var seen = List<List<Int>>(), requests = 0
  true_front = plain_front(feasible.filter(scores => unknown.has(scores)))
  while explorer.next_request() is some(request) {
    requests += 1
    asked = points_of(request)
    expect not explorer.is_complete() and asked.all(point => unknown.has(point))
    expect explorer.unexplored().all(region => points_of(region).size <= asked.size)
    expect explorer.unexplored().first() == request
    expect explorer.unexplored().map(region => -points_of(region).size).is_sorted()

    if asked.first_where(point => feasible.has(point)) is some(least) {
      plan = feasible.find(least) else panic("it's feasible")
      explorer.answer(request, :found(Solution { scores: least, plan }))
      unknown.retain(point => not (asked.has(point) and point < least))
      unknown.retain(point => not is_no_worse(least, point))
      seen.push(least)
    } else {
      explorer.answer(request, :none_exists)
      unknown.retain(point => not asked.has(point))
    }

    expect points_of_all(explorer.unexplored()) == unknown
    expect explorer.front().map(solution => solution.scores) == plain_front(seen)
    expect explorer.front().all(solution => feasible[solution.plan] == solution.scores)

    confirmed = explorer.confirmed_front().map(solution => solution.scores)
    expect confirmed
      == plain_front(seen).filter(scores => not unknown.any(point => is_no_worse(point, scores)))
    expect confirmed.all(scores => true_front.has(scores))
  }

  expect explorer.is_complete() and unknown.is_empty()
  expect explorer.front().map(solution => solution.scores) == true_front
  if limits.ranges.size == 2 { expect requests <= true_front.size + 1 }
}

test "a search finds the front within any limits" (limits: SmallBox, feasible: List<SmallPoint>) {
  check_search(limits.region(), feasible.map(point => point.list()))
}

test "a search finds the front of every problem in a cube of eight points" {
  cube = box([(0, 1), (0, 1), (0, 1)])
  points = points_of(cube)
  for chosen in 0..256 {
    var feasible = List<List<Int>>()
    for bit, point in points {
      if (chosen >> bit) & 1 == 1 { feasible.push(point) }
    }

    check_search(cube, feasible)
  }
}

// Leaving out the points with a low total makes the objectives conflict, so the fronts are large.
test "a search finds large fronts, with up to five objectives" {
  (objectives, highest) = each((1, 9), (2, 11), (3, 5), (4, 3), (5, 2))
  var rng = random.new(each(0..4))
  limits = box(List.filled(objectives, (0, highest)))
  var feasible = List<List<Int>>()
  for point in points_of(limits) {
    if 2 * point.sum() >= objectives * highest and rng.below(3) == 0 { feasible.push(point) }
  }

  check_search(limits, feasible)
}

test "a search finds compromises at the ends of the integers" {
  (least, most) = (Int.min_value(), Int.max_value())
  feasible: List<List<Int>> = [
    [least, most, most],
    [0, 0, 0],
    [most, least, most],
    [most, most, least],
    [most, most, most],
  ]
  var explorer = Explorer<Int>.new(box(List.filled(3, (least, most))).ranges)
  while explorer.next_request() is some(request) {
    explorer.answer(request, match feasible.find_where(scores => request.contains(scores)) {
      some(plan) => :found(Solution { scores: feasible[plan], plan })
      none => :none_exists
    })
  }

  expect explorer.front().map(solution => solution.plan) == [0, 1, 2, 3]
}
