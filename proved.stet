// Laws about whole searches. This file is only here for its proofs, and users can't import it.

import ./points { comes_after, matches_or_beats }
import ./region { fit_in }
import ./tradeoff { Answer, Explorer, Range, Region, shows_empty }

// Any answer to any request, so that a list of these also has the ones that get rejected.
pub data Reply<Plan: Owned> { request: Region, answer: Answer<Plan> }

// A caller may retry at any time, or give any new limits.
pub type Step<Plan: Owned> = reply(Reply<Plan>) | retry | widen(List<Range>)

// A region shown to be empty is never asked about again, not even one point of it.
pub fn request_after<Plan: Owned + Copy>(
  edit explorer: Explorer<Plan>,
  first: Reply<Plan>,
  later: [Step<Plan>],
) -> Region? {
  claim if succeeds and result is some(request) {
    every point: List<Int> {
      not (request.holds(point) and shows_empty(first.answer, first.request, point))
    }
  }

  explorer.answer(first.request, first.answer)
  for step in later {
    invariant every point: List<Int> {
      not (explorer.is_unexplored(point) and shows_empty(first.answer, first.request, point))
    }

    // A widening only adds points from outside the limits.
    invariant every point: List<Int> {
      if first.request.holds(point) { limits_of(explorer).holds(point) }
    }

    take_step(edit explorer, step) catch _ { continue }
  }

  explorer.next_request()
}

// No point that's set aside is asked about before a retry.
pub fn request_before_retry<Plan: Owned + Copy>(
  edit explorer: Explorer<Plan>,
  steps: [Step<Plan>],
) -> Region? {
  proved require every step in steps { step is not :retry }
  claim if result is some(request) {
    every box in (old explorer).set_aside() {
      every point: List<Int> { not (request.holds(point) and box.holds(point)) }
    }
  }

  for step in steps {
    invariant every point: List<Int> {
      if (old explorer).is_set_aside(point) {
        limits_of(explorer).holds(point) and not is_waiting(explorer, point)
      }
    }

    take_step(edit explorer, step) catch _ { continue }
  }

  explorer.next_request()
}

// Between retries the requests run out, whatever the solver answers, since each answer that's
// accepted rules out a point or sets one aside, and no widening brings it back.
pub fn accepted_count<Plan: Owned + Copy>(
  edit explorer: Explorer<Plan>,
  steps: [Step<Plan>],
) -> Int {
  proved require every step in steps { step is not :retry }
  claim terminates
  claim result <= limits_of(explorer).point_count()

  var accepted = 0
  spec var dealt_with: [List<Int>] = []
  for step in steps {
    invariant accepted == dealt_with.size and dealt_with.all_distinct(point => point)
    invariant every point in dealt_with {
      limits_of(explorer).holds(point) and not is_waiting(explorer, point)
    }

    take_step(edit explorer, step) catch _ { continue }
    if step is :reply(reply) {
      spec dealt_with += [point_dealt_with_by(reply)]
      accepted += 1
    }
  }

  proof fit_in(limits_of(explorer), dealt_with)
  accepted
}

// No call panics or runs forever, in any state that an explorer can be in. There's only one step,
// and it comes last, since a call after it would only see the states that such a step can leave.
pub fn call_everything<Plan: Owned + Copy>(
  edit explorer: Explorer<Plan>,
  step: Step<Plan>,
  region: Region,
  scores: [Int],
) {
  // Multiplying big integers recurses, by halves.
  claim never panics except ["deep recursion"]
  claim terminates

  _ = Explorer<Plan>.new(region.ranges)
  _ = (explorer.next_request(), explorer.is_complete(), explorer.unexplored(), explorer.limits())
  _ = (explorer.front(), explorer.confirmed_front(), explorer.set_aside())
  _ = (region.volume(), region.contains(scores))
  take_step(edit explorer, step) catch _ {}
}

// What a search reports, wherever it stops, if the solver is right about the `feasible` scores.
// "The limits" are those that it has by then.
pub fn search<Plan: Owned + Copy>(
  first_limits: Region,
  feasible: [List<Int>],
  steps: [Step<Plan>],
) -> Explorer<Plan> {
  proved require every step in steps {
    if step is :reply(reply) { is_right(reply, feasible) }
  }

  // Only real solutions within the limits are reported.
  claim every solution in result.front() {
    feasible.has(solution.scores) and limits_of(result).holds(solution.scores)
  }

  // No compromise is lost.
  claim every scores in feasible {
    if limits_of(result).holds(scores) {
      (any solution in result.front() { matches_or_beats(solution.scores, scores) })
        or any region in result.unexplored() { region.holds(scores) }
    }
  }

  // Only a solution in one of the boxes can beat a reported one, confirmed or not.
  claim every solution in result.front() {
    every other in feasible {
      if limits_of(result).holds(other) and matches_or_beats(other, solution.scores) {
        other == solution.scores or any region in result.unexplored() { region.holds(other) }
      }
    }
  }

  // A confirmed solution is unbeaten even by those that haven't been found.
  claim every solution in result.confirmed_front() {
    is_unbeaten(solution.scores, limits_of(result), feasible)
  }

  // A complete front has exactly the unbeaten scores.
  claim if result.is_complete() {
    every scores in feasible {
      (any solution in result.front() { solution.scores == scores })
        == (limits_of(result).holds(scores) and is_unbeaten(scores, limits_of(result), feasible))
    }
  }

  var explorer = Explorer<Plan>.new(first_limits.ranges)
  for step in steps {
    invariant every solution in explorer.front() {
      feasible.has(solution.scores) and limits_of(explorer).holds(solution.scores)
    }

    invariant every scores in feasible {
      if limits_of(explorer).holds(scores) {
        explorer.covers(scores) or explorer.is_unexplored(scores)
      }
    }

    take_step(edit explorer, step) catch _ { continue }
  }

  // No reported solution beats another, so whatever beats one has to be unexplored.
  prove every solution in explorer.front() {
    every other in feasible {
      if explorer.covers(other) and matches_or_beats(other, solution.scores) {
        other == solution.scores
      }
    }
  }

  explorer
}

// A generic function is only proved for the types that it's called with, so these calls decide
// which types of plan the laws, and the explorer's own claims, are proved for.
pub fn for_each_plan_type(limits: Region, feasible: [List<Int>]) {
  use_laws<Int>(limits, feasible)
  use_laws<Text>(limits, feasible)
  use_laws<Schedule>(limits, feasible)
}

data Schedule { steps: List<Text>, hours: Map<Text, F64> }

fn use_laws<Plan: Owned + Copy>(limits: Region, feasible: [List<Int>]) {
  reply = Reply<Plan> { request: limits, answer: :none_exists }
  var explorer = search<Plan>(limits, feasible, [])
  _ = accepted_count(edit explorer, [])
  _ = request_before_retry(edit explorer, [])
  _ = request_after(edit explorer, reply, [])
  call_everything(edit explorer, :retry, limits, [])
}

fn take_step<Plan: Owned + Copy>(edit explorer: Explorer<Plan>, step: Step<Plan>) {
  match step {
    :reply(reply) => explorer.answer(reply.request, reply.answer)
    :retry => explorer.retry()
    :widen(limits) => explorer.widen(limits)
  }
}

spec fn limits_of<Plan: Owned>(explorer: Explorer<Plan>) -> Region {
  Region { ranges: explorer.limits() }
}

// Whether this point may be asked about without a retry.
spec fn is_waiting<Plan: Owned>(explorer: Explorer<Plan>, point: [Int]) -> Bool {
  explorer.is_unexplored(point) and not explorer.is_set_aside(point)
}

spec fn point_dealt_with_by<Plan: Owned>(reply: Reply<Plan>) -> [Int] {
  match reply.answer {
    :found(solution) => solution.scores
    :none_exists | :gave_up(_, _) => reply.request.lowest_corner()
  }
}

// The solver's side of the bargain: it returns the least solution within the request, comparing the
// objectives in order, and says that none exists only if that's so. If it gives up, its solution is
// a real one, and none within the request comes before its floor.
spec fn is_right<Plan: Owned>(reply: Reply<Plan>, feasible: [List<Int>]) -> Bool {
  match reply.answer {
    :found(solution) => feasible.has(solution.scores) and every other in feasible {
      not (reply.request.holds(other) and comes_after(solution.scores, other))
    }
    :none_exists => every other in feasible { not reply.request.holds(other) }
    :gave_up(best, floor) => not (best is some(solution) and not feasible.has(solution.scores))
      and every other in feasible {
        not (reply.request.holds(other) and comes_after(floor, other))
      }
  }
}

// Whether no solution within the limits is as good on every objective and better on one.
spec fn is_unbeaten(scores: [Int], limits: Region, feasible: [List<Int>]) -> Bool {
  every other in feasible {
    if limits.holds(other) and matches_or_beats(other, scores) { other == scores }
  }
}
