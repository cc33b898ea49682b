// Helpers that the tests share. They call none of the package's functions.

import ./front { Solution }
import ./region { Range, Region }

pub const digits = Range { low: 0, high: 9 }
pub const square = Region { ranges: [digits, digits] }
pub const cube = Region { ranges: [digits, digits, digits] }

pub fn box(ends: [(Int, Int)]) -> Region {
  Region { ranges: ends.map(((low, high)) => Range { low, high }) }
}

// The smallest box that includes both of these.
pub fn box_around(region: Region, other: Region) -> Region {
  box(List.filled_by(region.ranges.size, at => {
    (a, b) = (region.ranges[at], other.ranges[at])
    (min(a.low, b.low), max(a.high, b.high))
  }))
}

// Lists every point of a small region.
pub fn points_of(region: Region) -> List<List<Int>> {
  var points: List<List<Int>> = [[]]
  for range in region.ranges {
    var longer = List<List<Int>>()
    for point in points {
      for score in range.low..=range.high { longer.push(point + [score]) }
    }

    points = longer
  }

  points
}

// With so few scores, generated points often tie and generated boxes often touch.
pub type SmallScore = Int where -2 <= it <= 2

pub data SmallBox { ends: [(SmallScore, SmallScore); 3] }

pub fn SmallBox.region(self) -> Region { box(@ends.map(((a, b)) => (min(a, b), max(a, b)))) }

pub data SmallPoint { scores: [SmallScore; 3] }

pub fn SmallPoint.list(self) -> List<Int> { @scores.map(score => Int(score)) }

// Lists the points of all these regions in order. A point that's in two of them is listed twice.
pub fn points_of_all(regions: [Region]) -> List<List<Int>> {
  regions.flat_map(region => points_of(region)).sorted()
}

pub fn is_within(scores: [Int], region: Region) -> Bool {
  for i, range in region.ranges {
    if scores[i] < range.low or scores[i] > range.high { return false }
  }

  true
}

pub fn is_no_worse(scores: [Int], other: [Int]) -> Bool {
  for i, score in scores {
    if score > other[i] { return false }
  }

  true
}

// The plan spells out the scores, so that a plan which ends up with the wrong ones is noticed.
pub fn solution(scores: [Int]) -> Solution<Text> { Solution { scores, plan: "{scores}" } }

pub fn scores_of<Plan: Owned>(solutions: [Solution<Plan>]) -> List<List<Int>> {
  solutions.map(one => one.scores)
}
