// Counts the requests and the explorer's own time, on problems where every solution is a
// compromise.

import tradeoff { Explorer, Range }
import ./problems { compromises, limits, solve }

fn measure(objectives: Size, count: Size) {
  points = compromises(objectives, count)
  var explorer = Explorer<Int>.new(limits(objectives)), requests = 0, spent = 0s
  while explorer.next_request() is some(request) {
    answer = solve(points, request)
    start = Clock.monotonic()
    explorer.answer(request, answer)
    spent += Clock.monotonic() - start
    requests += 1
  }

  if explorer.front().map(solution => solution.scores) != points { panic("the front is wrong") }
  Console.print(
    "{objectives} objectives, {count} compromises: {requests} requests, {spent.ms()} ms"
  )
}

// Gives up on every third request, and retries when they run out. The time includes the solver's.
fn measure_giving_up(objectives: Size, count: Size) {
  start = Clock.monotonic()
  points = compromises(objectives, count)
  var explorer = Explorer<Int>.new(limits(objectives)), requests = 0
  while not explorer.is_complete() {
    while explorer.next_request() is some(request) {
      requests += 1
      explorer.answer(
        request,
        if requests % 3 == 0 { :gave_up(none, []) } else { solve(points, request) },
      )
    }

    explorer.retry()
  }

  if explorer.front().map(solution => solution.scores) != points { panic("the front is wrong") }
  spent = Clock.monotonic() - start
  Console.print(
    "giving up, {objectives} objectives, {count} compromises: {requests} requests, {spent.ms()} ms"
  )
}

// Finishes a search for each of these upper ends of the first range in turn, by widening it. Counts
// the requests after the first widening. The time is the whole run's, and includes the solver's.
fn measure_widening(objectives: Size, count: Size, budgets: [Int]) {
  start = Clock.monotonic()
  points = compromises(objectives, count)
  var ranges = limits(objectives), requests = 0
  ranges[0] = Range { low: 0, high: budgets[0] }
  var explorer = Explorer<Int>.new(ranges)
  for widenings, budget in budgets {
    ranges[0] = Range { low: 0, high: budget }
    explorer.widen(ranges)
    while explorer.next_request() is some(request) {
      explorer.answer(request, solve(points, request))
      if widenings > 0 { requests += 1 }
    }
  }

  if not explorer.is_complete() { panic("a box remains") }
  if explorer.front().map(solution => solution.scores) != points { panic("the front is wrong") }
  spent = Clock.monotonic() - start
  Console.print(
    "widening from {budgets[0]}, {objectives} objectives, {count} compromises: "
      + "{requests} more requests, {spent.ms()} ms"
  )
}

fn main() {
  for (objectives, count) in [(2, 10_000), (3, 10_000), (4, 1000), (5, 300), (6, 100), (8, 60)] {
    measure(objectives, count)
  }

  for (objectives, count) in [(5, 300), (8, 60)] { measure_giving_up(objectives, count) }
  measure_widening(5, 300, List.filled_by(10, step => (step + 1) * 100_000))
  for (objectives, count) in [(2, 10_000), (4, 1000), (5, 300), (8, 60)] {
    measure_widening(objectives, count, [900_000, 1_000_000])
  }
}
