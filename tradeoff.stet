// Maps the best compromises among several whole-number objectives, by telling your own solver which
// bounded region to search next. Every objective is minimized.
//
//     var explorer = Explorer<Text>.new([Range { low: 0, high: 500 }, Range { low: 0, high: 30 }])
//     while explorer.next_request() is some(request) { explorer.answer(request, solve(request)) }
//     for solution in explorer.front() { Console.print("{solution.plan}: {solution.scores}") }

pub module

import ./front as fronts { Front }
import ./region
import ./unexplored { Unexplored }

pub type Range = region.Range
pub type Region = region.Region
pub type Solution<Plan: Owned> = fronts.Solution<Plan>

// What the solver says of a request. Both answers are taken on trust, so a solver that gave up
// early should give neither.
pub type Answer<Plan: Owned> = found(Solution<Plan>) | none_exists

// Why an answer was rejected. Objectives are numbered from 0.
pub type Rejection =
  | not_the_open_request
  | wrong_score_count(expected: Size, given: Size)
  | outside_limits(objective: Size, score: Int, range: Range)

Rejection is Shown {
  fn text(self) -> Text {
    match self {
      :not_the_open_request => "the answer isn't for the open request"
      :wrong_score_count(expected, given) =>
        "expected {expected.with_noun("score", "scores")}, but got {given}"
      :outside_limits(objective, score, range) =>
        "objective {objective} is {score}, which is outside {range}"
    }
  }
}

// One search for a front. `Plan` is the caller's own description of a solution.
pub type Explorer<Plan: Owned> { space: Unexplored, found: Front<Plan> }

// Starts a search within these limits, one for each objective. Nothing outside them is looked for.
pub fn Explorer.new(limits: [Range]) -> Explorer<Plan> {
  Explorer { space: Unexplored.new(Region { ranges: limits }), found: Front.new() }
}

// Returns the region to search next, or none if the front is complete. The solver has to minimize
// the first objective within that region, break ties by the second, and so on. The request stays
// the same until an answer to it is accepted.
pub fn Explorer.next_request(self) -> Region? { @space.largest() }

// Records the solver's answer to the open request. A rejected answer changes nothing.
pub fn Explorer.answer(edit self, request: Region, take answer: Answer<Plan>) fails Rejection {
  // Without this, an answer that arrived twice would rule out a box that nobody had searched.
  if @next_request() != request { fail :not_the_open_request }

  match take answer {
    :none_exists => @space.remove_largest()
    :found(solution) => {
      check_limits(request, solution.scores)
      @space.remove_up_to(solution.scores)
      @space.remove_beaten_by(solution.scores)
      @found.add(solution)
    }
  }
}

// Returns the solutions that nothing found so far beats, in order of their scores. Until the front
// is complete, a later find may still beat some of them.
pub fn Explorer.front(self) -> [Solution<Plan>] { @found.solutions }

// Returns the part of the front that no later find can beat, for a caller who stops early.
pub fn Explorer.confirmed_front<Plan: Owned + Copy>(self) -> List<Solution<Plan>> {
  @front().filter(solution => not @space.reaches(solution.scores))
}

// Returns the boxes where other compromises might still hide, largest first. They don't overlap.
pub fn Explorer.unexplored(self) -> List<Region> { @space.largest_first() }

// Whether no box remains, so that the front has every compromise within the limits.
pub fn Explorer.is_complete(self) -> Bool { @next_request() is none }

fn check_limits(request: Region, scores: [Int]) fails Rejection {
  if scores.size != request.ranges.size {
    fail :wrong_score_count(request.ranges.size, scores.size)
  }

  for objective, range in request.ranges {
    score = scores[objective]
    if not range.contains(score) { fail :outside_limits(objective, score, range) }
  }
}
