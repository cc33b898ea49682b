// A caller widens the limits, and the search goes on.

import big
import ./helpers { box, cube, digits, scores_of, solution, square }
import ./solver { finish, solutions_at, trips }
import ./tradeoff { Explorer, Range, WideningRejection }

fn points_left(explorer: Explorer<Text>) -> big.Integer {
  var total = big.Integer.from_int(0)
  for region in explorer.unexplored() { total = total.add(region.volume()) }
  total
}

test "raising the budget keeps the compromises that are known, and finds the rest" {
  (bus, train, plane) = (trips[0], trips[2], trips[3])
  var explorer = Explorer<Text>.new(box([(0, 100), (0, 24)]).ranges)
  _ = finish(edit explorer, trips)
  expect explorer.is_complete() and explorer.front() == [bus, train]
  expect explorer.limits() == box([(0, 100), (0, 24)]).ranges

  explorer.widen(box([(0, 500), (0, 24)]).ranges)
  expect explorer.limits() == box([(0, 500), (0, 24)]).ranges
  expect explorer.front() == [bus, train] and not explorer.is_complete()
  expect explorer.confirmed_front() == explorer.front()
  expect explorer.unexplored() == [box([(101, 500), (0, 3)])]

  _ = finish(edit explorer, trips)
  expect explorer.is_complete() and explorer.front() == [bus, train, plane]
}

// Widens a search that found nothing. Returns the number of points that are then unexplored, as
// text, and whether the front is complete.
fn after_finding_nothing(ends: [(Int, Int)]) -> (Text, Bool) {
  var explorer = Explorer<Text>.new(square.ranges)
  explorer.answer(square, :none_exists)
  expect explorer.is_complete()
  explorer.widen(box(ends).ranges)
  ("{points_left(explorer)}", explorer.is_complete())
}

const widest = (Int.min_value(), Int.max_value())

test after_finding_nothing {
  [(0, 9), (0, 9)]   => ("0", true)
  [(0, 10), (0, 9)]  => ("10", false)
  [(0, 11), (-2, 9)] => ("44", false)
  [widest, widest]   => ("340282366920938463463374607431768211356", false)  // 2^128 - 100
}

test "moving a lower end can take a solution's confirmation, and then its place" {
  var explorer = Explorer<Text>.new(square.ranges)
  _ = finish(edit explorer, solutions_at([[5, 5]]))
  expect explorer.confirmed_front() == [solution([5, 5])]

  explorer.widen(box([(-2, 9), (0, 9)]).ranges)
  expect points_left(explorer).to_int() == 20
  expect explorer.front() == [solution([5, 5])] and explorer.confirmed_front().is_empty()

  _ = finish(edit explorer, solutions_at([[5, 5], [-1, 4]]))
  expect explorer.is_complete() and explorer.front() == [solution([-1, 4])]
}

test "widening neither puts back what's set aside nor adds to it" {
  var explorer = Explorer<Text>.new(square.ranges)
  explorer.answer(square, :gave_up(none, []))
  explorer.widen(box([(0, 11), (0, 9)]).ranges)
  expect points_left(explorer).to_int() == 120 and explorer.set_aside() == [square]

  _ = finish(edit explorer, [])
  expect explorer.unexplored() == [square] and not explorer.is_complete()
  explorer.retry()
  expect explorer.next_request() == square
}

test "a find in the added room clears what's set aside, with no retry" {
  (line, aside, added) = (box([(0, 9)]), box([(2, 6)]), box([(-3, -1)]))
  var explorer = Explorer<Text>.new(line.ranges)
  explorer.answer(line, :gave_up(solution([7]), [2]))
  expect explorer.set_aside() == [aside] and explorer.next_request() is none

  explorer.widen(box([(-3, 12)]).ranges)
  expect explorer.next_request() == added and explorer.unexplored() == [aside, added]

  explorer.answer(added, :found(solution([-2])))
  expect explorer.is_complete() and explorer.front() == [solution([-2])]
  expect explorer.set_aside().is_empty()
}

test "a box that's cut while it's set aside goes behind its equal" {
  (below, left) = (box([(0, 9), (-5, -1)]), box([(-1, -1), (-5, 9)]))
  var explorer = Explorer<Text>.new(square.ranges)
  explorer.answer(square, :gave_up(none, []))
  explorer.widen(box([(0, 9), (-5, 9)]).ranges)
  explorer.answer(below, :gave_up(none, []))
  explorer.widen(box([(-1, 9), (-5, 9)]).ranges)
  explorer.answer(left, :found(solution([-1, 5])))
  expect explorer.unexplored() == [below, box([(0, 9), (0, 4)])]
  expect explorer.set_aside() == explorer.unexplored()

  explorer.retry()
  expect explorer.next_request() == below
}

test "a search with no objectives can give up, widen and retry" {
  var explorer = Explorer<Text>.new([]), reason = ""
  explorer.answer(box([]), :gave_up(none, []))
  expect explorer.next_request() is none and not explorer.is_complete()

  explorer.widen([digits]) catch rejection { reason = "{rejection}" }
  expect reason == "1 range was given, and 0 were expected"
  explorer.widen([])
  expect explorer.next_request() is none

  explorer.retry()
  explorer.answer(box([]), :gave_up(solution([]), []))
  expect explorer.is_complete() and explorer.front() == [solution([])]
}

test "a search can be widened before any answer" {
  var explorer = Explorer<Text>.new(square.ranges)
  explorer.widen(box([(0, 29), (0, 9)]).ranges)
  expect points_left(explorer).to_int() == 300
  expect explorer.next_request() == explorer.unexplored()[0]

  _ = finish(edit explorer, solutions_at([[20, 3], [30, 0]]))
  expect explorer.is_complete() and explorer.front() == [solution([20, 3])]
}

test "the open request is replaced by a new box that's at least as large" {
  (high, request) = each((18, square), (19, box([(10, 19), (0, 9)])), (20, box([(10, 20), (0, 9)])))
  var explorer = Explorer<Text>.new(square.ranges)
  explorer.widen(box([(0, high), (0, 9)]).ranges)
  expect explorer.next_request() == request
  if request != square {
    expect explorer.answer(square, :none_exists) fails :not_the_open_request
  }
}

test "a front stays complete if it beats all the room that's added" {
  var explorer = Explorer<Text>.new(square.ranges)
  _ = finish(edit explorer, solutions_at([[0, 5], [5, 0]]))
  explorer.widen(box([(0, Int.max_value()), (0, Int.max_value())]).ranges)
  expect explorer.is_complete() and scores_of(explorer.confirmed_front()) == [[0, 5], [5, 0]]
}

test "giving the present limits again changes nothing" {
  var explorer = Explorer<Text>.new(cube.ranges)
  explorer.answer(cube, :found(solution([0, 3, 6])))
  explorer.answer(box([(1, 9), (3, 9), (0, 5)]), :gave_up(none, []))
  before = explorer
  explorer.widen(cube.ranges)
  expect explorer.unexplored() == before.unexplored() and explorer.set_aside() == before.set_aside()
  expect explorer.next_request() == before.next_request() and explorer.front() == before.front()
}

// Widens a new search, which has to be rejected and change nothing, and returns the reason.
fn rejection_of(ends: [(Int, Int)]) -> WideningRejection? {
  var explorer = Explorer<Text>.new(square.ranges)
  explorer.widen(box(ends).ranges) catch reason {
    expect explorer.limits() == square.ranges
    expect explorer.next_request() == square and explorer.unexplored() == [square]
    return reason
  }

  none
}

test rejection_of {
  [(3, 20)]                => :wrong_range_count(2, 1)
  [(0, 9), (0, 9), (0, 9)] => :wrong_range_count(2, 3)
  [(0, 20), (1, 9)]        => :range_too_narrow(1, digits)
  [(0, 8), (3, 20)]        => :range_too_narrow(0, digits)
  [(10, 99), (0, 9)]       => :range_too_narrow(0, digits)
}

test "a widening is judged by the present limits, and not by the first" {
  var explorer = Explorer<Text>.new(square.ranges)
  explorer.widen(box([(0, 20), (0, 9)]).ranges)
  expect explorer.widen(square.ranges) fails :range_too_narrow(0, Range { low: 0, high: 20 })
  expect explorer.limits() == box([(0, 20), (0, 9)]).ranges
}

test "a rejected widening says what was wrong" {
  expect "{WideningRejection.wrong_range_count(2, 1)}" == "1 range was given, and 2 were expected"
  expect "{WideningRejection.wrong_range_count(1, 3)}" == "3 ranges were given, and 1 was expected"
  expect "{WideningRejection.range_too_narrow(1, digits)}"
    == "objective 1's range doesn't include 0..=9"
}
