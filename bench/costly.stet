// Counts the requests of searches that cost far more than those in main.stet. The times are the
// explorer's own.

import tradeoff { Explorer, Range }
import ./problems { compromises, limits, solve }

// An explorer, all of its problem's solutions in order, and what it has cost so far.
type Search {
  explorer: Explorer<Int>,
  solutions: List<List<Int>>,
  requests: Int = 0,
  spent: Duration = 0s,
}

fn Search.new(ranges: [Range], solutions: [List<Int>]) -> Search {
  Search { explorer: Explorer.new(ranges), solutions: solutions.sorted() }
}

fn Search.answer_next(edit self) {
  request = @explorer.next_request() else panic("a box is waiting")
  answer = solve(@solutions, request)
  start = Clock.monotonic()
  @explorer.answer(request, answer)
  @spent += Clock.monotonic() - start
  @requests += 1
}

fn Search.finish(edit self) {
  while not @explorer.is_complete() { @answer_next() }
}

// Counts the requests and the time from zero again.
fn Search.reset_cost(edit self) {
  @requests = 0
  @spent = 0s
}

fn Search.widen(edit self, ranges: [Range]) {
  start = Clock.monotonic()
  @explorer.widen(ranges)
  @spent += Clock.monotonic() - start
}

// Finishes the search, which has to end with this front, and prints its cost.
fn Search.report(edit self, name: Str, front: [List<Int>]) {
  @finish()
  @report_so_far(name, front)
}

fn Search.report_so_far(self, name: Str, front: [List<Int>]) {
  if @explorer.front().map(found => found.scores) != front { panic("the front is wrong") }
  Console.print("{name}, {front.size} compromises: {@requests} requests, {@spent.ms()} ms")
}

fn with_first_high(ranges: [Range], high: Int) -> List<Range> {
  [Range { low: ranges[0].low, high }] + ranges[1..]
}

// Returns `n` evenly spaced points on each of two lines.
fn lines(n: Size, first: fn(Int) -> List<Int>, second: fn(Int) -> List<Int>) -> List<List<Int>> {
  (List.filled_by(n, i => first(i)) + List.filled_by(n, i => second(i))).sorted()
}

fn measure_orders(n: Size) {
  ranges = List.filled(3, Range { low: 0, high: 10 * n })
  front =
    lines(n, i => [6 * i, 9 * n - 7 * i, 4 * n + 4 * i], i => [3 * i, 2 * n + 2 * i, 9 * n - 2 * i])
  var search = Search.new(ranges, front)
  search.report("two lines", front)

  var swapped = front
  for edit scores in swapped { scores.swap(1, 2) }
  swapped.sort()
  search = Search.new(ranges, swapped)
  search.report("two lines, swapped", swapped)
}

fn measure_beaten_solutions() {
  front: List<List<Int>> = [[0, 1, 100_000], [1, 0, 0]]
  beaten: List<List<Int>> = List.filled_by(10_000, i => [2 + i, 10_001 - i, 50_000])
  var search = Search.new(List.filled(3, Range { low: 0, high: 100_000 }), front + beaten)
  search.report("10000 beaten solutions, 3 objectives", front)
}

fn measure_raising_by_one(n: Size) {
  ranges = List.filled(5, Range { low: -100 * n, high: 100 * n })
  wider = with_first_high(ranges, 100 * n + 1)
  front = lines(
    n,
    i => [7 * n - 4 * i, 4 * n - 3 * i, 7 * n + i, 8 * n + i, -26 * n + 5 * i],
    i => [4 * i, n + 5 * i, n - 2 * i, -4 * i, -2 * n - 3 * i],
  )
  var search = Search.new(ranges, front)
  search.report("before raising by 1", front)

  search.reset_cost()
  search.widen(wider)
  search.report("raised by 1, leaving {search.explorer.unexplored().size} boxes", front)

  search = Search.new(wider, front)
  search.report("started again", front)
}

fn measure_many_raises(steps: Int) {
  front = compromises(5, 300)
  var search = Search.new(with_first_high(limits(5), 900_000), front)
  search.finish()
  search.reset_cost()
  for step in 1..=steps {
    search.widen(with_first_high(limits(5), 900_000 + 100_000 * step / steps))
  }

  search.report("raised in {steps.with_noun("step", "steps")}", front)
}

fn measure_two_objectives() {
  ranges: List<Range> = [Range { low: 0, high: 500_000 }, Range { low: 0, high: 10_000 }]
  front: List<List<Int>> = [[50_000, 0]]
  beaten: List<List<Int>> = List.filled_by(10_000, i => [100_001 + i, 10_000 - i])
  var search = Search.new(ranges, front + beaten)
  search.report("two objectives", front)

  search = Search.new(with_first_high(ranges, 100_000), front + beaten)
  search.widen(ranges)
  search.report("two objectives, widened", front)
}

fn measure_moving_every_end(objectives: Size, count: Size) {
  front = compromises(objectives, count)
  wider = limits(objectives).map(range => Range { low: range.low, high: range.high + 1 })
  var search = Search.new(limits(objectives), front)
  search.finish()
  search.reset_cost()
  search.widen(wider)
  search.report("{objectives} upper ends raised by 1", front)

  search = Search.new(wider, front)
  search.report("started again", front)
}

fn measure_stopping_early() {
  front = compromises(3, 10_000)
  var search = Search.new(limits(3), front)
  for _ in 0..35_010 { search.answer_next() }
  search.report_so_far("stopped with {search.explorer.confirmed_front().size} confirmed", front)
}

fn main() {
  for n in [500, 1000] { measure_orders(n) }
  measure_beaten_solutions()
  for n in [100, 1000] { measure_raising_by_one(n) }
  for steps in [1, 100] { measure_many_raises(steps) }
  measure_two_objectives()
  measure_moving_every_end(40, 4)
  measure_stopping_early()
}
