// A solver that runs out of time gives up on a request, and the caller retries later.

import big
import ./helpers { box, cube, digits, points_of, points_of_all, scores_of, solution, square }
import ./solver { finish, solutions_at }
import ./tradeoff { Explorer, Region, Rejection, Solution }

fn sizes_of(regions: [Region]) -> List<Int> { regions.map(region => points_of(region).size) }

test "giving up with nothing sets the whole request aside until a retry" {
  var explorer = Explorer<Text>.new(square.ranges)
  explorer.answer(square, :gave_up(none, []))
  expect explorer.next_request() is none and explorer.front().is_empty()
  expect not explorer.is_complete()
  expect explorer.unexplored() == [square] and explorer.set_aside() == [square]
  expect explorer.answer(square, :none_exists) fails :not_the_open_request
  expect explorer.answer(square, :gave_up(none, [])) fails :not_the_open_request

  explorer.retry()
  expect explorer.set_aside().is_empty() and explorer.next_request() == square
}

test "a solution that isn't the least hides nothing better" {
  var explorer = Explorer<Text>.new(square.ranges)
  explorer.answer(square, :gave_up(solution([5, 5]), []))
  expect explorer.front() == [solution([5, 5])] and explorer.confirmed_front().is_empty()
  expect sizes_of(explorer.set_aside()).sum() == 75 and explorer.next_request() is none

  explorer.retry()
  _ = finish(edit explorer, solutions_at([[1, 1], [5, 5]]))
  expect explorer.is_complete() and scores_of(explorer.front()) == [[1, 1]]
}

test "a second solution with the same scores is outside every later request" {
  first = Solution<Text> { scores: [5, 5], plan: "first" }
  second = Solution<Text> { scores: [5, 5], plan: "second" }
  var explorer = Explorer<Text>.new(square.ranges), reasons = List<Text>()
  explorer.answer(square, :gave_up(first, []))
  explorer.retry()
  for request in [box([(0, 4), (0, 9)]), box([(5, 9), (0, 4)])] {
    expect explorer.next_request() == request
    explorer.answer(request, :found(second)) catch reason { reasons.push("{reason}") }
    explorer.answer(request, :none_exists)
  }

  expect reasons
    == ["objective 0 is 5, which is outside 0..=4", "objective 1 is 5, which is outside 0..=4"]
  expect explorer.is_complete() and explorer.front() == [first]
}

// Gives up on a new search. Returns the number of points that are set aside, the confirmed scores,
// and whether the front is complete.
fn after_giving_up(best: List<Int>?, floor: [Int]) -> (Int, List<List<Int>>, Bool) {
  var explorer = Explorer<Text>.new(square.ranges)
  explorer.answer(square, :gave_up(best.map(scores => solution(scores)), floor))
  expect explorer.next_request() is none and explorer.unexplored() == explorer.set_aside()
  aside = sizes_of(explorer.set_aside()).sum()
  (aside, scores_of(explorer.confirmed_front()), explorer.is_complete())
}

test after_giving_up {
  none, [0]      => (100, [], false)
  none, [3]      => (70, [], false)
  none, [9, 9]   => (1, [], false)
  [5, 5], [3]    => (45, [], false)
  [5, 5], [5, 2] => (23, [], false)
  [5, 5], [5, 5] => (20, [[5, 5]], false)
  [3, 0], [3]    => (0, [[3, 0]], true)
  [5, 5], [4, 9] => (26, [], false)
}

test "floors work at the ends of the integers" {
  (least, most) = (Int.min_value(), Int.max_value())
  (floor, power): (List<Int>, Size) = each(
    ([least], 128),
    ([most], 64),
    ([least, least], 128),
    ([most, least], 64),
    ([most, most], 0),
  )
  widest = box([(least, most), (least, most)])
  var explorer = Explorer<Text>.new(widest.ranges)
  explorer.answer(widest, :gave_up(none, floor))
  expect explorer.set_aside().map(region => region.volume()) == [big.Integer.from_int(2).pow(power)]
}

// Gives up on a new search, which has to be rejected and change nothing, and returns the reason.
fn rejection_of(best: List<Int>?, floor: [Int]) -> Rejection? {
  var explorer = Explorer<Text>.new(square.ranges)
  explorer.answer(square, :gave_up(best.map(scores => solution(scores)), floor)) catch reason {
    expect explorer.next_request() == square and explorer.unexplored() == [square]
    expect explorer.set_aside().is_empty() and explorer.front().is_empty()
    return reason
  }

  none
}

test rejection_of {
  [5], [1, 2, 3]   => :wrong_score_count(2, 1)
  [5, 10], [12]    => :outside_limits(1, 10, digits)
  none, [12, 2, 3] => :floor_too_long(2, 3)
  none, [10, -1]   => :floor_outside_limits(0, 10, digits)
  [5, 5], [6, -1]  => :floor_outside_limits(1, -1, digits)
  [5, 5], [6]      => :solution_before_floor
  [5, 5], [5, 6]   => :solution_before_floor
}

const hard_box = box([(1, 9), (3, 9), (0, 5)])
const next_box = box([(1, 9), (0, 2), (0, 9)])

// Returns a search that has one solution, has given up on `hard_box`, and asks about `next_box`.
fn partway() -> Explorer<Text> {
  var explorer = Explorer<Text>.new(cube.ranges)
  explorer.answer(cube, :found(solution([0, 3, 6])))
  explorer.answer(hard_box, :gave_up(none, []))
  explorer
}

test "the search goes on with the largest box that isn't set aside" {
  explorer = partway()
  expect explorer.next_request() == next_box and explorer.set_aside() == [hard_box]
  expect sizes_of(explorer.unexplored()) == [378, 270, 36]
}

test "what a later find leaves of a box stays set aside" {
  var explorer = partway()
  explorer.answer(next_box, :found(solution([5, 2, 3])))
  _ = finish(edit explorer, [])
  aside = points_of_all(explorer.set_aside())
  expect aside.size == 273 and aside.all(point => hard_box.contains(point))
  expect scores_of(explorer.confirmed_front()) == [[0, 3, 6], [5, 2, 3]]
  expect not explorer.is_complete()
}

test "a find that beats all that's set aside makes a retry needless" {
  var explorer = partway()
  explorer.answer(next_box, :found(solution([1, 2, 0])))
  expect explorer.set_aside().is_empty()
  _ = finish(edit explorer, [])
  expect explorer.is_complete() and scores_of(explorer.front()) == [[0, 3, 6], [1, 2, 0]]
}

test "a floor says nothing about other boxes" {
  var explorer = partway()
  explorer.answer(next_box, :gave_up(none, [8]))
  expect sizes_of(explorer.set_aside()) == [378, 60] and explorer.set_aside()[0] == hard_box
  expect explorer.next_request().map(request => points_of(request).size) == 36
}

test "giving up is judged by the open request, and not by the first limits" {
  var explorer = partway()
  expect explorer.answer(hard_box, :gave_up(solution([]), [99])) fails :not_the_open_request
  expect explorer.answer(next_box, :gave_up(solution([1, 3, 0]), [])) fails :outside_limits(1, 3, _)
  expect explorer.answer(next_box, :gave_up(none, [0])) fails :floor_outside_limits(0, 0, _)
}

test "a retry replaces the open request with a larger box" {
  var explorer = partway()
  explorer.retry()
  expect explorer.next_request() == hard_box
  expect explorer.answer(next_box, :none_exists) fails :not_the_open_request
}

test "with nothing set aside, a retry changes nothing" {
  var explorer = partway()
  explorer.retry()
  before = explorer
  explorer.retry()
  expect explorer.unexplored() == before.unexplored() and explorer.front() == before.front()
  expect explorer.next_request() == before.next_request()
}
