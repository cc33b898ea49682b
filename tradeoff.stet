// Maps the best compromises among several whole-number objectives, by telling your own solver which
// bounded region to search next. Every objective is minimized.
//
//     var explorer = Explorer<Text>.new([Range { low: 0, high: 500 }, Range { low: 0, high: 30 }])
//     while explorer.next_request() is some(request) { explorer.answer(request, solve(request)) }
//     for solution in explorer.front() { Console.print("{solution.plan}: {solution.scores}") }

pub module

// A panic would lose a search that may have taken the solver hours.
must only panic explicitly

import ./front as fronts { Front }
import ./points { are_ordered, comes_after, matches_or_beats }
import ./region
import ./unexplored { Unexplored }

pub type Range = region.Range
pub type Region = region.Region
pub type Solution<Plan: Owned> = fronts.Solution<Plan>

// What the solver says of a request. Both answers are taken on trust, so a solver that gave up
// early should give neither.
pub type Answer<Plan: Owned> = found(Solution<Plan>) | none_exists

// Why an answer was rejected. Objectives are numbered from 0.
pub type Rejection =
  | not_the_open_request
  | wrong_score_count(expected: Size, given: Size)
  | outside_limits(objective: Size, score: Int, range: Range)

Rejection is Shown {
  fn text(self) -> Text {
    match self {
      :not_the_open_request => "the answer isn't for the open request"
      :wrong_score_count(expected, given) =>
        "expected {expected.with_noun("score", "scores")}, but got {given}"
      :outside_limits(objective, score, range) =>
        "objective {objective} is {score}, which is outside {range}"
    }
  }
}

// One search for a front. `Plan` is the caller's own description of a solution.
pub type Explorer<Plan: Owned> { space: Unexplored, found: Front<Plan> }
  claim every solution in @found.solutions { solution.scores.size == @space.objective_count }

  // No box has a point that's already matched or beaten, so every find belongs on the front.
  claim every point: List<Int> { not (@space.holds(point) and @found.covers(point)) }

// Starts a search within these limits, one for each objective. Nothing outside them is looked for.
pub fn Explorer.new(limits: [Range]) -> Explorer<Plan> {
  claim result.front().is_empty()
  claim every point: List<Int> {
    result.is_unexplored(point) == Region { ranges: limits }.holds(point)
  }

  Explorer { space: Unexplored.new(Region { ranges: limits }), found: Front.new() }
}

// Returns the region to search next, or none if the front is complete. The solver has to minimize
// the first objective within that region, break ties by the second, and so on. The request stays
// the same until an answer to it is accepted.
pub fn Explorer.next_request(self) -> Region? {
  claim result == @unexplored().first()
  claim (result is none) == @unexplored().is_empty()
  claim if result is some(request) {
    @unexplored().has(request)
      and every other in @unexplored() { other.point_count() <= request.point_count() }
  }

  claim if result is some(request) {
    every point: List<Int> {
      if request.holds(point) { @is_unexplored(point) }
    }
  }

  @space.largest()
}

// Records the solver's answer to the open request. A rejected answer changes nothing.
pub fn Explorer.answer(edit self, request: Region, take answer: Answer<Plan>) fails Rejection {
  claim succeeds == ((old self).next_request() == request and is_within(old answer, request))
  claim if fails { identical(self, old self) }

  // A rejection gives the first thing that's wrong.
  claim (fails :not_the_open_request) == ((old self).next_request() != request)
  claim if fails :wrong_score_count(expected, count) {
    old answer is :found(given)
      and count == given.scores.size
      and expected == request.ranges.size
      and count != expected
  }

  claim if fails :outside_limits(objective, score, range) {
    old answer is :found(given)
      and is_first_outside(objective, given.scores, request)
      and score == given.scores[objective]
      and range == request.ranges[objective]
  }

  // An answer takes from the unexplored space just what it rules out.
  claim if succeeds {
    every point: List<Int> {
      @is_unexplored(point)
        == ((old self).is_unexplored(point)
          and not shows_empty(old answer, request, point)
          and not covers(old answer, point))
    }
  }

  // The front gains the solution as it was given, and loses only what that solution beats.
  claim if succeeds and old answer is :found(given) {
    any kept in @front() { identical(kept, given) }
  }

  claim every kept in @front() {
    (old answer is :found(given) and identical(kept, given))
      or any before in (old self).front() { identical(kept, before) }
  }

  claim if succeeds {
    every point: List<Int> {
      @covers(point) == ((old self).covers(point) or covers(old answer, point))
    }
  }

  // Without this, an answer that arrived twice would rule out a box that nobody had searched.
  if @next_request() != request { fail :not_the_open_request }

  match take answer {
    :none_exists => @space.remove_largest()
    :found(solution) => {
      check_limits(request, solution.scores)
      @space.remove_up_to(solution.scores)

      // What that took from the request is the solution and the points that it shows to be empty.
      prove every point: List<Int> {
        if request.holds(point) {
          comes_after(point, solution.scores)
            == (not comes_after(solution.scores, point) and point != solution.scores)
        }
      } by {
        are_ordered(point, solution.scores)
      }

      @space.remove_beaten_by(solution.scores)
      @found.add(solution)
    }
  }
}

// Returns the solutions that nothing found so far beats, in order of their scores. Until the front
// is complete, a later find may still beat some of them.
pub fn Explorer.front(self) -> [Solution<Plan>] {
  claim every i, solution in result {
    every j, other in result {
      i == j or not matches_or_beats(other.scores, solution.scores)
    }
  }

  claim every j in 0..result.size {
    every i in 0..j { result[i].scores < result[j].scores }
  }

  @found.solutions
}

// Returns the part of the front that no later find can beat, for a caller who stops early.
pub fn Explorer.confirmed_front<Plan: Owned + Copy>(self) -> List<Solution<Plan>> {
  claim every solution in result {
    any reported in @front() { identical(solution, reported) }
  }

  claim every solution in result {
    every point: List<Int> {
      not (@is_unexplored(point) and matches_or_beats(point, solution.scores))
    }
  }

  // A solution is only left out while some unexplored point could beat it.
  claim every solution in @front() {
    (any kept in result { identical(kept, solution) }) or any point: List<Int> {
      @is_unexplored(point) and matches_or_beats(point, solution.scores)
    }
  }

  claim if @is_complete() { identical(result, @front()) }

  @front().filter(solution => not @space.reaches(solution.scores))
}

// Returns the boxes where other compromises might still hide, largest first. They don't overlap.
pub fn Explorer.unexplored(self) -> List<Region> {
  claim every point: List<Int> {
    region.times_held(result, point) == Int(@is_unexplored(point))
  }

  claim every j in 0..result.size {
    every i in 0..j { result[i].point_count() >= result[j].point_count() }
  }

  @space.largest_first()
}

// Whether no box remains, so that the front has every compromise within the limits.
pub fn Explorer.is_complete(self) -> Bool {
  claim result == @unexplored().is_empty()

  @next_request() is none
}

fn check_limits(request: Region, scores: [Int]) fails Rejection {
  claim succeeds == request.holds(scores)
  claim never (fails :not_the_open_request)

  if scores.size != request.ranges.size {
    fail :wrong_score_count(request.ranges.size, scores.size)
  }

  for objective, range in request.ranges {
    score = scores[objective]
    if not range.contains(score) { fail :outside_limits(objective, score, range) }
  }
}

// The claims are written in terms of these definitions, which are never compiled.

// Whether this point is in one of the boxes that remain.
pub spec fn Explorer.is_unexplored(self, point: [Int]) -> Bool { @space.holds(point) }

// Whether a reported solution matches or beats this point.
pub spec fn Explorer.covers(self, point: [Int]) -> Bool { @found.covers(point) }

// Whether an answer keeps to the request's limits.
pub spec fn is_within<Plan: Owned>(answer: Answer<Plan>, request: Region) -> Bool {
  match answer {
    :found(solution) => request.holds(solution.scores)
    :none_exists => true
  }
}

// Whether there's a score for each objective, and this is the first that's outside its range.
spec fn is_first_outside(objective: Size, scores: [Int], request: Region) -> Bool {
  objective < scores.size == request.ranges.size and every i in 0..=objective {
    (request.ranges[i].low <= scores[i] <= request.ranges[i].high) == (i < objective)
  }
}

// Whether an answer says that there's no solution at this point. A solution says so of the
// requested points that come before it, since the solver would have preferred any of them.
pub spec fn shows_empty<Plan: Owned>(answer: Answer<Plan>, request: Region, point: [Int]) -> Bool {
  request.holds(point) and match answer {
    :found(solution) => comes_after(solution.scores, point)
    :none_exists => true
  }
}

// Whether an answer has a solution that matches or beats this point.
pub spec fn covers<Plan: Owned>(answer: Answer<Plan>, point: [Int]) -> Bool {
  answer is :found(solution) and matches_or_beats(solution.scores, point)
}
