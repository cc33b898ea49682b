import sim
import tasks
import ./helpers { box }
import ./solver { finish }

fn found(plan: Str, scores: [Int]) -> Answer<Text> { :found(Solution { scores, plan }) }

fn explorer_of(ends: [(Int, Int)]) -> Explorer<Text> { Explorer.new(box(ends).ranges) }

fn Explorer.plans<Plan: Owned + Copy>(self) -> List<Plan> {
  @front().map(solution => solution.plan)
}

fn with_low(range: Range, low: Int) -> Range {
  var changed = range
  changed.low = low
  changed
}

// Answers a request, which has to be for these limits.
fn reply(edit explorer: Explorer<Text>, ends: [(Int, Int)], take answer: Answer<Text>) {
  expect explorer.next_request() == box(ends) and not explorer.is_complete()
  explorer.answer(box(ends), answer)
}

test "two objectives take one request for each compromise, and one more" {
  var explorer = explorer_of([(0, 99), (0, 9)])
  reply(edit explorer, [(0, 99), (0, 9)], found("bus", [10, 8]))
  reply(edit explorer, [(11, 99), (0, 7)], found("train", [40, 3]))
  expect explorer.unexplored() == [box([(41, 99), (0, 2)])]
  reply(edit explorer, [(41, 99), (0, 2)], :none_exists)
  expect explorer.is_complete() and explorer.next_request() is none
  expect explorer.plans() == ["bus", "train"] and explorer.unexplored().is_empty()
}

test "a solution leaves the front when a find in another box beats it" {
  var explorer = explorer_of([(0, 9), (0, 9), (0, 9)])
  reply(edit explorer, [(0, 9), (0, 9), (0, 9)], found("cheap", [0, 1, 9]))
  reply(edit explorer, [(1, 9), (1, 9), (0, 8)], found("beaten", [9, 9, 0]))
  expect explorer.plans() == ["cheap", "beaten"]
  expect explorer.confirmed_front().map(solution => solution.plan) == ["cheap"]
  reply(edit explorer, [(1, 9), (0, 0), (0, 9)], found("better", [5, 0, 0]))
  expect explorer.plans() == ["cheap", "better"]
}

test "the boxes that remain are listed largest first" {
  var explorer = explorer_of([(0, 9), (0, 9), (0, 9)])
  reply(edit explorer, [(0, 9), (0, 9), (0, 9)], found("first", [2, 3, 4]))
  expect explorer.unexplored()
    == [box([(3, 9), (0, 2), (0, 9)]), box([(3, 9), (3, 9), (0, 3)]), box([(2, 2), (4, 9), (0, 3)])]
}

// Finds [2, 3, 4] with this upper limit on objective 1. Returns the number of points in each box
// that remains, and the next request.
fn after_one_find(high: Int) -> (List<Int>, Region?) {
  var explorer = explorer_of([(0, 9), (0, high), (0, 9)])
  reply(edit explorer, [(0, 9), (0, high), (0, 9)], found("first", [2, 3, 4]))
  (explorer.unexplored().filter_map(left => left.volume().to_int()), explorer.next_request())
}

test "the width of a limit changes the order of the requests" {
  expect after_one_find(9) == ([210, 196, 24], box([(3, 9), (0, 2), (0, 9)]))
  expect after_one_find(99) == ([2716, 384, 210], box([(3, 9), (3, 99), (0, 3)]))
}

test "an objective is maximized by negating it" {
  by_cost_and_comfort: List<Solution<Text>> = [
    Solution { scores: [30, -2], plan: "bus" },
    Solution { scores: [80, -7], plan: "car" },
    Solution { scores: [70, -7], plan: "train" },
    Solution { scores: [200, -9], plan: "plane" },
  ]
  var explorer = explorer_of([(0, 500), (-10, 0)])
  expect finish(edit explorer, by_cost_and_comfort).map(request => "{request}")
    == ["0..=500 x -10..=0", "31..=500 x -10..=-3", "71..=500 x -10..=-8", "201..=500 x -10..=-10"]
  expect explorer.is_complete() and explorer.plans() == ["bus", "train", "plane"]
}

test "limits that are given backwards panic" {
  (low, high) = each((1, 0), (9, -9), (Int.max_value(), Int.min_value()))
  sim.allow_panics(1)
  expect tasks.isolated(() => Range { low, high }) fails tasks.StopReport { reason: :panic, .. }
}

test "a range can't be turned backwards after it's built" {
  sim.allow_panics(1)
  expect tasks.isolated(() => with_low(Range { low: 0, high: 9 }, 9)) == Range { low: 9, high: 9 }
  expect tasks.isolated(() => with_low(Range { low: 0, high: 9 }, 10)) fails tasks.StopReport {
    reason: :panic,
    ..,
  }
}

test "a problem with no solutions has a complete and empty front" {
  var explorer = explorer_of([(0, 9), (0, 9)])
  reply(edit explorer, [(0, 9), (0, 9)], :none_exists)
  expect explorer.is_complete() and explorer.front().is_empty()
}

test "with one objective or none, the first solution is the whole front" {
  (ends, scores): (List<(Int, Int)>, List<Int>) = each(([(0, 9)], [4]), ([], []))
  var explorer = explorer_of(ends)
  reply(edit explorer, ends, found("only", scores))
  expect explorer.is_complete() and explorer.plans() == ["only"]
}

test "an answer outside the request is rejected, even if it's within the first limits" {
  var explorer = explorer_of([(0, 99), (0, 9)])
  reply(edit explorer, [(0, 99), (0, 9)], found("bus", [10, 8]))
  request = box([(11, 99), (0, 7)])
  expect explorer.answer(request, found("low", [10, 7])) fails :outside_limits(0, 10, Range {
    low: 11,
    high: 99,
  })

  expect explorer.answer(request, found("high", [11, 8])) fails :outside_limits(1, 8, Range {
    low: 0,
    high: 7,
  })

  expect explorer.answer(request, found("short", [11])) fails :wrong_score_count(2, 1)
  expect explorer.answer(request, found("long", [11, 7, 0])) fails :wrong_score_count(2, 3)
  expect explorer.unexplored() == [request] and explorer.plans() == ["bus"]
}

test "of several things that are wrong with an answer, the first is given" {
  var explorer = explorer_of([(0, 9), (0, 5)])
  request = box([(0, 9), (0, 5)])
  expect explorer.answer(box([(0, 9), (0, 4)]), found("stale", [-1])) fails :not_the_open_request
  expect explorer.answer(request, found("short", [-1])) fails :wrong_score_count(2, 1)
  expect explorer.answer(request, found("both", [-1, 6])) fails :outside_limits(0, -1, _)
}

test "a box that remains can't be answered out of turn" {
  var explorer = explorer_of([(0, 9), (0, 9), (0, 9)])
  reply(edit explorer, [(0, 9), (0, 9), (0, 9)], found("first", [2, 3, 4]))
  left = explorer.unexplored()
  answer = each(found("early", [3, 3, 0]), Answer<Text>.none_exists)
  expect left[1].contains([3, 3, 0])
  expect explorer.answer(left[1], answer) fails :not_the_open_request
  expect explorer.unexplored() == left and explorer.plans() == ["first"]
}

test "an answer that arrives twice rules out nothing more" {
  var explorer = explorer_of([(0, 9), (0, 9), (0, 9)])
  reply(edit explorer, [(0, 9), (0, 9), (0, 9)], found("first", [5, 5, 5]))
  while explorer.next_request() is some(request) {
    explorer.answer(request, :none_exists)
    left = explorer.unexplored()
    expect explorer.answer(request, :none_exists) fails :not_the_open_request
    expect explorer.unexplored() == left
  }
}

test "a rejection says what was wrong" {
  expect "{Rejection.not_the_open_request}" == "the answer isn't for the open request"
  expect "{Rejection.wrong_score_count(1, 3)}" == "expected 1 score, but got 3"
  expect "{Rejection.outside_limits(1, 8, Range { low: 0, high: 7 })}"
    == "objective 1 is 8, which is outside 0..=7"
  expect "{Rejection.floor_too_long(2, 3)}" == "the floor has 3 scores, for 2 objectives"
  expect "{Rejection.floor_outside_limits(1, -1, Range { low: 0, high: 9 })}"
    == "the floor's objective 1 is -1, which is outside 0..=9"
  expect "{Rejection.solution_before_floor}" == "the solution comes before the floor"
}
