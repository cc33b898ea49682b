// Prints what searches cost on random problems where every solution is a compromise.

import ./problems { compromises, limits, with_first_high }
import ./search { Search }

fn measure_plain_search(objectives: Size, count: Size) {
  front = compromises(objectives, count)
  var search = Search.new(limits(objectives), front)
  search.report("{objectives} objectives", front)
}

// Gives up on every third request, and retries when they run out.
fn measure_giving_up(objectives: Size, count: Size) {
  front = compromises(objectives, count)
  var search = Search.new(limits(objectives), front)
  while not search.explorer.is_complete() {
    if search.explorer.next_request() is none {
      search.retry()
    } else if search.requests % 3 == 2 {
      search.give_up_on_next()
    } else {
      search.solve_next()
    }
  }

  search.report("giving up, {objectives} objectives", front)
}

// Finishes a search with the first of these upper ends for its first range, and counts what it then
// costs to widen to each of the others and finish again.
fn measure_widening(objectives: Size, count: Size, budgets: [Int]) {
  front = compromises(objectives, count)
  var search = Search.new(with_first_high(limits(objectives), budgets[0]), front)
  search.finish()
  search.reset_cost()
  for budget in budgets[1..] {
    search.widen(with_first_high(limits(objectives), budget))
    search.finish()
  }

  search.report("after widening from {budgets[0]}, {objectives} objectives", front)
}

fn main() {
  for (objectives, count) in [(2, 10_000), (3, 10_000), (4, 1000), (5, 300), (6, 100), (8, 60)] {
    measure_plain_search(objectives, count)
  }

  for (objectives, count) in [(5, 300), (8, 60)] { measure_giving_up(objectives, count) }
  measure_widening(5, 300, List.filled_by(10, step => (step + 1) * 100_000))
  for (objectives, count) in [(2, 10_000), (4, 1000), (5, 300), (8, 60)] {
    measure_widening(objectives, count, [900_000, 1_000_000])
  }
}
