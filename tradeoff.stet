// Maps the best compromises among several whole-number objectives, by telling your own solver which
// bounded region to search next. Every objective is minimized.
//
//     var explorer = Explorer<Text>.new([Range { low: 0, high: 500 }, Range { low: 0, high: 30 }])
//     while explorer.next_request() is some(request) { explorer.answer(request, solve(request)) }
//     for solution in explorer.front() { Console.print("{solution.plan}: {solution.scores}") }
//
// If the solver can give up, the requests may run out before the front is complete. See `retry`.
// To raise a limit without starting again, see `widen`.

pub module

// A panic would lose a search that may have taken the solver hours. An importer's release proves
// the generic functions' guards again, and is refused if one needs the package's claims. So what
// those functions call has a `proved require`, and not a `require`. test/plans.sh checks this.
must only panic explicitly

import ./front as fronts { Front }
import ./points { comes_after, matches_or_beats }
import ./region
import ./unexplored { Unexplored }

pub type Range = region.Range
pub type Region = region.Region
pub type Solution<Plan: Owned> = fronts.Solution<Plan>

// What the solver says of a request. All of it is taken on trust.
pub type Answer<Plan: Owned> =
  // This is the least solution within the request.
  | found(Solution<Plan>)
  | none_exists
  // The solver stopped early, so what's left of the request is set aside. `best` needn't be the
  // least. `floor` has scores for the first few objectives, or for all, that no solution within the
  // request comes before. An empty one rules out nothing.
  | gave_up(best: Solution<Plan>?, floor: List<Int>)

// Why an answer was rejected. Objectives are numbered from 0.
pub type Rejection =
  | not_the_open_request
  | wrong_score_count(expected: Size, given: Size)
  | outside_limits(objective: Size, score: Int, range: Range)
  | floor_too_long(objectives: Size, given: Size)
  | floor_outside_limits(objective: Size, score: Int, range: Range)
  | solution_before_floor

Rejection is Shown {
  fn text(self) -> Text {
    match self {
      :not_the_open_request => "the answer isn't for the open request"
      :wrong_score_count(expected, given) =>
        "expected {expected.with_noun("score", "scores")}, but got {given}"
      :outside_limits(objective, score, range) =>
        "objective {objective} is {score}, which is outside {range}"
      :floor_too_long(objectives, given) => {
        scores = given.with_noun("score", "scores")
        "the floor has {scores}, for {objectives.with_noun("objective", "objectives")}"
      }
      :floor_outside_limits(objective, score, range) =>
        "the floor's objective {objective} is {score}, which is outside {range}"
      :solution_before_floor => "the solution comes before the floor"
    }
  }
}

// Why a widening was rejected. Objectives are numbered from 0.
pub type WideningRejection =
  | wrong_range_count(expected: Size, given: Size)
  | range_too_narrow(objective: Size, present: Range)

WideningRejection is Shown {
  fn text(self) -> Text {
    match self {
      :wrong_range_count(expected, given) => {
        ranges = given.with_noun("range was", "ranges were")
        "{ranges} given, and {expected.with_noun("was", "were")} expected"
      }
      :range_too_narrow(objective, present) =>
        "objective {objective}'s range doesn't include {present}"
    }
  }
}

// One search for a front. `Plan` is the caller's own description of a solution.
pub type Explorer<Plan: Owned> { whole: Region, space: Unexplored, found: Front<Plan> }
  claim @whole.ranges.size == @space.objective_count
  claim every solution in @found.solutions { solution.scores.size == @space.objective_count }

  // The boxes keep within the limits, so the room that a widening adds overlaps none of them.
  claim every point: List<Int> {
    if @space.holds(point) { @whole.holds(point) }
  }

  // No box has a point that's already matched or beaten, so every find belongs on the front.
  claim every point: List<Int> { not (@space.holds(point) and @found.covers(point)) }

// Starts a search within these limits, one for each objective. Nothing outside them is looked for,
// unless they're widened.
pub fn Explorer.new(limits: [Range]) -> Explorer<Plan> {
  claim result.front().is_empty() and result.limits() == limits
  claim every point: List<Int> {
    result.is_unexplored(point) == Region { ranges: limits }.holds(point)
      and not result.is_set_aside(point)
  }

  whole = Region { ranges: limits }
  Explorer { whole, space: Unexplored.new(whole), found: Front.new() }
}

// Returns the present limits, one for each objective.
pub fn Explorer.limits(self) -> [Range] { @whole.ranges }

// Returns the region to search next, or none if the front is complete or all the boxes are set
// aside. The solver has to minimize the first objective within that region, break ties by the
// second, and so on. The request stays the same until an answer to it is accepted, or until a
// retry or a widening.
pub fn Explorer.next_request(self) -> Region? {
  claim if @set_aside().is_empty() { result == @unexplored().first() }
  claim (result is none) == every other in @unexplored() { @set_aside().has(other) }
  claim if result is some(request) {
    @unexplored().has(request) and every other in @unexplored() {
      @set_aside().has(other) or other.point_count() <= request.point_count()
    }
  }

  claim if result is some(request) {
    every point: List<Int> {
      if request.holds(point) { @is_unexplored(point) and not @is_set_aside(point) }
    }
  }

  @space.largest_waiting()
}

// Records the solver's answer to the open request. A rejected answer changes nothing.
pub fn Explorer.answer(edit self, request: Region, take answer: Answer<Plan>) fails Rejection {
  claim succeeds == ((old self).next_request() == request and is_acceptable(old answer, request))
  claim if fails { identical(self, old self) }
  claim @limits() == (old self).limits()

  // A rejection gives the first thing that's wrong.
  claim (fails :not_the_open_request) == ((old self).next_request() != request)
  claim if fails :wrong_score_count(expected, count) {
    solution_in(old answer) is some(given)
      and count == given.scores.size
      and expected == request.ranges.size
      and count != expected
  }

  claim if fails :outside_limits(objective, score, range) {
    solution_in(old answer) is some(given)
      and given.scores.size == request.ranges.size
      and is_first_outside(objective, given.scores, request)
      and score == given.scores[objective]
      and range == request.ranges[objective]
  }

  claim if fails :floor_too_long(objectives, count) {
    is_within(old answer, request)
      and old answer is :gave_up(_, floor)
      and count == floor.size
      and objectives == request.ranges.size
      and count > objectives
  }

  claim if fails :floor_outside_limits(objective, score, range) {
    is_within(old answer, request)
      and old answer is :gave_up(_, floor)
      and is_first_outside(objective, floor, request)
      and score == floor[objective]
      and range == request.ranges[objective]
  }

  claim if fails :solution_before_floor {
    old answer is :gave_up(some(given), floor)
      and request.holds(given.scores)
      and request.allows_floor(floor)
      and comes_after(floor, given.scores)
  }

  // An answer takes from the unexplored space just what it rules out.
  claim if succeeds {
    every point: List<Int> {
      @is_unexplored(point)
        == ((old self).is_unexplored(point)
          and not shows_empty(old answer, request, point)
          and not covers(old answer, point))
    }
  }

  // What's left of the request is set aside if the solver gave up, and nothing else is. What was
  // set aside stays so, unless it's ruled out.
  claim if succeeds {
    every point: List<Int> {
      @is_set_aside(point)
        == (@is_unexplored(point)
          and ((old self).is_set_aside(point)
            or (old answer is :gave_up(_, _) and request.holds(point))))
    }
  }

  // The front gains the solution as it was given, and loses only what that solution beats.
  claim if succeeds and solution_in(old answer) is some(given) {
    any kept in @front() { identical(kept, given) }
  }

  claim every kept in @front() {
    (solution_in(old answer) is some(given) and identical(kept, given))
      or any before in (old self).front() { identical(kept, before) }
  }

  claim if succeeds {
    every point: List<Int> {
      @covers(point) == ((old self).covers(point) or covers(old answer, point))
    }
  }

  // This is the only call that can fail, and it comes before any change.
  @check_answer(request, answer)

  match take answer {
    :none_exists => @space.remove_largest_waiting()
    :found(solution) => {
      @space.remove_up_to(solution.scores)
      @add_find(solution)
    }
    :gave_up(best, floor) => {
      @space.set_largest_waiting_aside(floor)
      if take best is some(solution) { @add_find(solution) }
    }
  }
}

// Puts a solution on the front, and takes all that it matches or beats out of the boxes.
fn Explorer.add_find(edit self, take solution: Solution<Plan>) {
  proved require solution.scores.size == @space.objective_count
  proved require not @covers(solution.scores)

  @space.remove_beaten_by(solution.scores)
  @found.add(solution)
}

// Puts back all the boxes that are set aside, say to give the solver longer. The request is then
// the largest box of all, even if another was open.
pub fn Explorer.retry(edit self) {
  claim @set_aside().is_empty() and identical(@front(), (old self).front())
  claim @limits() == (old self).limits()
  claim every point: List<Int> {
    @is_unexplored(point) == (old self).is_unexplored(point) and not @is_set_aside(point)
  }

  claim if (old self).set_aside().is_empty() { identical(self, old self) }

  @space.retry()
}

// Goes on within wider limits, one for each objective, each of which has to include the present
// one. The request is then the largest box that isn't set aside, even if another was open. A
// rejected widening changes nothing.
pub fn Explorer.widen(edit self, limits: [Range]) fails WideningRejection {
  spec wider = Region { ranges: limits }
  spec present = Region { ranges: (old self).limits() }

  claim succeeds == wider.includes(present)
  claim if fails or wider == present { identical(self, old self) }

  // A rejection gives the first thing that's wrong.
  claim if fails :wrong_range_count(expected, given) {
    expected == present.ranges.size and given == limits.size and given != expected
  }

  claim if fails :range_too_narrow(objective, range) {
    objective < limits.size == present.ranges.size
      and range == present.ranges[objective]
      and every i in 0..=objective {
        (limits[i].low <= present.ranges[i].low and present.ranges[i].high <= limits[i].high)
          == (i < objective)
      }
  }

  // The unexplored space gains just the added room that no reported solution matches or beats.
  claim if succeeds {
    @limits() == limits and every point: List<Int> {
      @is_unexplored(point)
        == ((old self).is_unexplored(point)
          or (wider.holds(point) and not present.holds(point) and not @covers(point)))
    }
  }

  claim identical(@front(), (old self).front()) and @set_aside() == (old self).set_aside()
  claim every point: List<Int> { @is_set_aside(point) == (old self).is_set_aside(point) }

  check_widening(@whole.ranges, limits)
  whole = Region { ranges: limits }
  @space.widen(@whole, whole, @found.scores())
  @whole = whole
}

// Returns the solutions that nothing found so far beats, in order of their scores. Until the front
// is complete, or after a widening, a later find may still beat some of them.
pub fn Explorer.front(self) -> [Solution<Plan>] {
  claim every i, solution in result {
    every j, other in result {
      i == j or not matches_or_beats(other.scores, solution.scores)
    }
  }

  claim every j in 0..result.size {
    every i in 0..j { result[i].scores < result[j].scores }
  }

  @found.solutions
}

// Returns the part of the front that no later find within the present limits can beat. That can be
// very little of it until the search is nearly complete, even once every compromise is found.
pub fn Explorer.confirmed_front<Plan: Owned + Copy>(self) -> List<Solution<Plan>> {
  claim every solution in result {
    any reported in @front() { identical(solution, reported) }
  }

  claim every solution in result {
    every point: List<Int> {
      not (@is_unexplored(point) and matches_or_beats(point, solution.scores))
    }
  }

  // A solution is only left out while some unexplored point could beat it.
  claim every solution in @front() {
    (any kept in result { identical(kept, solution) }) or any point: List<Int> {
      @is_unexplored(point) and matches_or_beats(point, solution.scores)
    }
  }

  claim if @is_complete() { identical(result, @front()) }

  @front().filter(solution => not @space.could_match_or_beat(solution.scores))
}

// Returns the boxes where other compromises might still hide, largest first. They don't overlap,
// and include those that are set aside.
pub fn Explorer.unexplored(self) -> List<Region> {
  claim every point: List<Int> {
    region.times_held(result, point) == Int(@is_unexplored(point))
  }

  claim every j in 0..result.size {
    every i in 0..j { result[i].point_count() >= result[j].point_count() }
  }

  @space.all_largest_first()
}

// Returns the boxes that won't be asked about before a retry, largest first.
pub fn Explorer.set_aside(self) -> List<Region> {
  claim every box in result { @unexplored().has(box) }
  claim every point: List<Int> {
    region.times_held(result, point) == Int(@is_set_aside(point))
  }

  claim every j in 0..result.size {
    every i in 0..j { result[i].point_count() >= result[j].point_count() }
  }

  @space.aside_largest_first()
}

// Whether no box remains, so that the front has every compromise within the present limits.
pub fn Explorer.is_complete(self) -> Bool {
  claim result == @unexplored().is_empty()

  @space.is_empty()
}

// Fails with the first thing that's wrong with an answer.
fn Explorer.check_answer(self, request: Region, answer: Answer<Plan>) fails Rejection {
  // Without this, an answer that arrived twice would rule out a box that nobody had searched.
  if @next_request() != request { fail :not_the_open_request }

  match answer {
    :none_exists => {}
    :found(solution) => check_scores(request, solution.scores)
    :gave_up(none, floor) => check_floor(request, floor)
    :gave_up(some(best), floor) => {
      check_scores(request, best.scores)
      check_floor(request, floor)
      check_not_before_floor(best.scores, floor)
    }
  }
}

fn check_scores(request: Region, scores: [Int]) fails Rejection {
  claim succeeds == request.holds(scores)

  // `answer` claims to give this reason only for the wrong request, so no later check may give it.
  claim never (fails :not_the_open_request)

  if scores.size != request.ranges.size {
    fail :wrong_score_count(request.ranges.size, scores.size)
  }

  for objective, range in request.ranges {
    score = scores[objective]
    if not range.contains(score) { fail :outside_limits(objective, score, range) }
  }
}

fn check_floor(request: Region, floor: [Int]) fails Rejection {
  claim succeeds == request.allows_floor(floor)

  if floor.size > request.ranges.size { fail :floor_too_long(request.ranges.size, floor.size) }
  for objective, score in floor {
    range = request.ranges[objective]
    if not range.contains(score) { fail :floor_outside_limits(objective, score, range) }
  }
}

fn check_not_before_floor(scores: [Int], floor: [Int]) fails Rejection {
  // Scores that start with the whole floor are at least as long, so they don't come before it.
  if scores < floor { fail :solution_before_floor }
}

fn check_widening(present: [Range], limits: [Range]) fails WideningRejection {
  if limits.size != present.size { fail :wrong_range_count(present.size, limits.size) }
  for objective, range in present {
    if not (limits[objective].contains(range.low) and limits[objective].contains(range.high)) {
      fail :range_too_narrow(objective, range)
    }
  }
}

// The claims are written in terms of these definitions, which are never compiled.

// Whether this point is in one of the boxes that remain.
pub spec fn Explorer.is_unexplored(self, point: [Int]) -> Bool { @space.holds(point) }

// Whether this point is in one of the boxes that are set aside.
pub spec fn Explorer.is_set_aside(self, point: [Int]) -> Bool { @space.is_set_aside(point) }

// Whether a reported solution matches or beats this point.
pub spec fn Explorer.covers(self, point: [Int]) -> Bool { @found.covers(point) }

// The solution that an answer hands in, whether or not it's the least.
pub spec fn solution_in<Plan: Owned>(answer: Answer<Plan>) -> Solution<Plan>? {
  match answer {
    :found(solution) => solution
    :none_exists => none
    :gave_up(best, _) => best
  }
}

// Whether an answer's solution, if it has one, keeps to the request's limits.
pub spec fn is_within<Plan: Owned>(answer: Answer<Plan>, request: Region) -> Bool {
  if solution_in(answer) is some(solution) { request.holds(solution.scores) } else { true }
}

// Whether an answer keeps to the request's limits, and its solution keeps to its floor.
pub spec fn is_acceptable<Plan: Owned>(answer: Answer<Plan>, request: Region) -> Bool {
  is_within(answer, request)
    and if answer is :gave_up(best, floor) {
      request.allows_floor(floor) and not (best is some(given) and comes_after(floor, given.scores))
    } else {
      true
    }
}

// Whether there aren't too many scores, and this is the first that's outside its range.
spec fn is_first_outside(objective: Size, scores: [Int], request: Region) -> Bool {
  objective < scores.size <= request.ranges.size and every i in 0..=objective {
    (request.ranges[i].low <= scores[i] <= request.ranges[i].high) == (i < objective)
  }
}

// Whether an answer says that there's no solution at this point. A least solution says so of the
// requested points that come before it, since the solver would have preferred any of them, and so
// does a floor.
pub spec fn shows_empty<Plan: Owned>(answer: Answer<Plan>, request: Region, point: [Int]) -> Bool {
  request.holds(point) and match answer {
    :found(solution) => comes_after(solution.scores, point)
    :none_exists => true
    :gave_up(_, floor) => comes_after(floor, point)
  }
}

// Whether an answer has a solution that matches or beats this point.
pub spec fn covers<Plan: Owned>(answer: Answer<Plan>, point: [Int]) -> Bool {
  solution_in(answer) is some(solution) and matches_or_beats(solution.scores, point)
}
