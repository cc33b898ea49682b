// The terms in which the package's claims compare two points. None of this is compiled.

// Whether `point` is at least as good as `other` on every objective.
pub spec fn matches_or_beats(point: [Int], other: [Int]) -> Bool {
  point.size == other.size and every i in 0..point.size { point[i] <= other[i] }
}

// Whether any of the `found` scores matches or beats this point.
pub spec fn is_covered(point: [Int], found: [List<Int>]) -> Bool {
  any scores in found { matches_or_beats(scores, point) }
}

// Whether `point` is worse than `other` on the first objective where they differ. Either may be a
// floor, with scores for just the first few objectives, and then only those are compared.
pub spec fn comes_after(point: [Int], other: [Int]) -> Bool {
  any first in 0..min(point.size, other.size) {
    ties_before(point, other, first) and point[first] > other[first]
  }
}

pub spec fn ties_before(point: [Int], other: [Int], objective: Int) -> Bool {
  objective <= point.size
    and objective <= other.size
    and every i in 0..objective { point[i] == other[i] }
}

// Of two different points, exactly one comes after the other.
pub proof fn are_ordered(point: [Int], other: [Int]) {
  require point.size == other.size
  claim comes_after(point, other) == (not comes_after(other, point) and point != other)
}
