// Runs a search for any of the benchmarks, and keeps count of what it costs.

import tradeoff { Answer, Explorer, Range, Region }
import ./problems { solve }

pub type Search {
  pub readonly explorer: Explorer<Int>,
  pub readonly requests: Int = 0,
  pub readonly finds: Int = 0,
  // The time spent in `answer`, `retry` and `widen`, which leaves out the solver's.
  pub readonly in_package: Duration = 0s,
  solutions: List<List<Int>>,
  started: MonotonicTime,
}

pub fn Search.new(limits: [Range], solutions: [List<Int>]) -> Search {
  started = Clock.monotonic()
  Search { explorer: Explorer.new(limits), solutions: solutions.sorted(), started }
}

pub fn Search.solve_next(edit self) {
  request = @explorer.next_request() else panic("a box is waiting")
  @answer(request, solve(@solutions, request))
}

pub fn Search.give_up_on_next(edit self) {
  request = @explorer.next_request() else panic("a box is waiting")
  @answer(request, :gave_up(none, []))
}

fn Search.answer(edit self, request: Region, take answer: Answer<Int>) {
  @requests += 1
  if answer is :found(_) { @finds += 1 }
  start = Clock.monotonic()
  @explorer.answer(request, answer)
  @in_package += Clock.monotonic() - start
}

pub fn Search.retry(edit self) {
  start = Clock.monotonic()
  @explorer.retry()
  @in_package += Clock.monotonic() - start
}

pub fn Search.widen(edit self, limits: [Range]) {
  start = Clock.monotonic()
  @explorer.widen(limits)
  @in_package += Clock.monotonic() - start
}

pub fn Search.finish(edit self) {
  while not @explorer.is_complete() { @solve_next() }
}

// Counts the requests, the finds and the time in the package from zero again.
pub fn Search.reset_cost(edit self) {
  @requests = 0
  @finds = 0
  @in_package = 0s
}

// Finishes the search, and reports it.
pub fn Search.report(edit self, name: Str, front: [List<Int>]) {
  @finish()
  @report_so_far(name, front)
}

// Checks that the search has this front, and prints its cost. The time "in all" is since the search
// began, whatever has been reset, and includes the solver's.
pub fn Search.report_so_far(self, name: Str, front: [List<Int>]) {
  if @explorer.front().map(found => found.scores) != front { panic("the front is wrong") }
  in_all = Clock.monotonic() - @started
  Console.print(
    "{name}, {front.size} compromises: {@requests} requests; "
      + "{@in_package.ms()} ms in the package, {in_all.ms()} ms in all"
  )
}
