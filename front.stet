// The solutions that nothing found so far has beaten.

import ./points { is_covered, matches_or_beats }

// One of the solver's solutions. `plan` is whatever the caller wants back with the scores.
pub data Solution<Plan: Owned> { scores: List<Int>, plan: Plan }

pub type Front<Plan: Owned> { pub readonly solutions: List<Solution<Plan>> }
  // No solution is matched or beaten by another.
  claim every i, solution in @solutions {
    every j, other in @solutions {
      i == j or not matches_or_beats(other.scores, solution.scores)
    }
  }

  // The solutions are in order of their scores.
  claim every j in 0..@solutions.size {
    every i in 0..j { @solutions[i].scores < @solutions[j].scores }
  }

pub fn Front.new() -> Front<Plan> { Front { solutions: [] } }

pub fn Front.scores(self) -> List<List<Int>> {
  claim every point: List<Int> { is_covered(point, result) == @covers(point) }

  @solutions.map(solution => solution.scores)
}

// Adds a solution that none of the others matches or beats, and drops those that it beats.
pub fn Front.add(edit self, take solution: Solution<Plan>) {
  proved require not @covers(solution.scores)
  claim any kept in @solutions { identical(kept, old solution) }
  claim every kept in @solutions {
    identical(kept, old solution) or any before in old @solutions { identical(kept, before) }
  }

  claim every point: List<Int> {
    @covers(point) == ((old self).covers(point) or matches_or_beats((old solution).scores, point))
  }

  // A solution can only beat those that come after it.
  at = @solutions.partition_point(other => other.scores < solution.scores)
  prove every other in @solutions[..at] { other.scores < solution.scores }
  prove every other in @solutions[..at] { not matches_or_beats(solution.scores, other.scores) }
  prove every other in @solutions[at..] { solution.scores < other.scores }
  var later = @solutions.split_off(at)
  later.retain(other => not is_as_good(solution.scores, other.scores))
  prove every other in later { solution.scores < other.scores }

  @solutions.push(solution)
  @solutions.append(later)
}

// Whether `scores` is at least as good as `other` on every objective.
fn is_as_good(scores: [Int], other: [Int]) -> Bool {
  scores.size == other.size and every i, score in scores { score <= other[i] }
}

// Whether some solution matches or beats this point.
pub spec fn Front.covers(self, point: [Int]) -> Bool {
  any solution in @solutions { matches_or_beats(solution.scores, point) }
}
