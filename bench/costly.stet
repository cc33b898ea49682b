// Prints what searches cost on problems that take far more requests than those in main.stet.

import tradeoff { Range }
import ./problems { compromises, limits, with_first_high }
import ./search { Search }

// Returns `n` evenly spaced points on each of two lines.
fn lines(n: Size, first: fn(Int) -> List<Int>, second: fn(Int) -> List<Int>) -> List<List<Int>> {
  (List.filled_by(n, i => first(i)) + List.filled_by(n, i => second(i))).sorted()
}

fn measure_orders(n: Size) {
  ranges = List.filled(3, Range { low: 0, high: 10 * n })
  front =
    lines(n, i => [6 * i, 9 * n - 7 * i, 4 * n + 4 * i], i => [3 * i, 2 * n + 2 * i, 9 * n - 2 * i])
  var search = Search.new(ranges, front)
  search.report("two lines", front)

  var swapped = front
  for edit scores in swapped { scores.swap(1, 2) }
  swapped.sort()
  search = Search.new(ranges, swapped)
  search.report("two lines, swapped", swapped)
}

fn measure_beaten_solutions() {
  front: List<List<Int>> = [[0, 1, 100_000], [1, 0, 0]]
  beaten: List<List<Int>> = List.filled_by(10_000, i => [2 + i, 10_001 - i, 50_000])
  var search = Search.new(List.filled(3, Range { low: 0, high: 100_000 }), front + beaten)
  search.report("10000 beaten solutions, 3 objectives", front)
}

fn measure_raising_by_one(n: Size) {
  ranges = List.filled(5, Range { low: -100 * n, high: 100 * n })
  wider = with_first_high(ranges, 100 * n + 1)
  front = lines(
    n,
    i => [7 * n - 4 * i, 4 * n - 3 * i, 7 * n + i, 8 * n + i, -26 * n + 5 * i],
    i => [4 * i, n + 5 * i, n - 2 * i, -4 * i, -2 * n - 3 * i],
  )
  var search = Search.new(ranges, front)
  search.report("before raising by 1", front)

  search.reset_cost()
  search.widen(wider)
  search.report("raised by 1, leaving {search.explorer.unexplored().size} boxes", front)

  search = Search.new(wider, front)
  search.report("started again with one upper end raised by 1", front)
}

fn measure_many_raises(steps: Int) {
  front = compromises(5, 300)
  var search = Search.new(with_first_high(limits(5), 900_000), front)
  search.finish()
  search.reset_cost()
  for step in 1..=steps {
    search.widen(with_first_high(limits(5), 900_000 + 100_000 * step / steps))
  }

  search.report("raised in {steps.with_noun("step", "steps")}", front)
}

fn measure_two_objectives() {
  ranges: List<Range> = [Range { low: 0, high: 500_000 }, Range { low: 0, high: 10_000 }]
  front: List<List<Int>> = [[50_000, 0]]
  beaten: List<List<Int>> = List.filled_by(10_000, i => [100_001 + i, 10_000 - i])
  var search = Search.new(ranges, front + beaten)
  search.report("two objectives", front)

  search = Search.new(with_first_high(ranges, 100_000), front + beaten)
  search.widen(ranges)
  search.report("two objectives, widened", front)
}

fn measure_moving_every_end(objectives: Size, count: Size) {
  front = compromises(objectives, count)
  wider = limits(objectives).map(range => Range { low: range.low, high: range.high + 1 })
  var search = Search.new(limits(objectives), front)
  search.finish()
  search.reset_cost()
  search.widen(wider)
  search.report("{objectives} upper ends raised by 1", front)

  search = Search.new(wider, front)
  search.report("started again with {objectives} upper ends raised by 1", front)
}

fn measure_stopping_early() {
  front = compromises(3, 10_000)
  var search = Search.new(limits(3), front)
  for _ in 0..35_010 { search.solve_next() }
  search.report_so_far("stopped with {search.explorer.confirmed_front().size} confirmed", front)
}

fn main() {
  for n in [500, 1000] { measure_orders(n) }
  measure_beaten_solutions()
  for n in [100, 1000] { measure_raising_by_one(n) }
  for steps in [1, 100] { measure_many_raises(steps) }
  measure_two_objectives()
  measure_moving_every_end(40, 4)
  measure_stopping_early()
}
