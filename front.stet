// The solutions that nothing found so far has beaten.

// One of the solver's solutions. `plan` is whatever the caller wants back with the scores.
pub data Solution<Plan: Owned> { scores: List<Int>, plan: Plan }

// The solutions are in order of their scores.
pub type Front<Plan: Owned> { pub readonly solutions: List<Solution<Plan>> }

pub fn Front.new() -> Front<Plan> { Front { solutions: [] } }

// Adds a solution that none of the others matches or beats, and drops those that it beats.
pub fn Front.add(edit self, take solution: Solution<Plan>) {
  @solutions.retain(other => not is_as_good(solution.scores, other.scores))
  at = @solutions.partition_point(other => other.scores < solution.scores)
  @solutions.insert(at, solution)
}

// Whether `scores` is at least as good as `other` on every objective.
fn is_as_good(scores: [Int], other: [Int]) -> Bool {
  scores.size == other.size and every i, score in scores { score <= other[i] }
}
