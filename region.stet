// Boxes in the space of scores. A point in that space is a list with one score for each objective.

import big

// The scores that one objective may have. Both ends are included.
pub data Range { low: Int, high: Int } where low <= high

// A box, with one range for each objective. It always holds at least one point.
pub data Region { ranges: List<Range> }

pub Range is Shown {
  fn text(self) -> Text { "{@low}..={@high}" }
}

pub Region is Shown {
  fn text(self) -> Text { @ranges.map(range => "{range}").join(" x ") }
}

pub fn Range.contains(self, score: Int) -> Bool { @low <= score <= @high }

// Whether there's one score for each objective, and each is within its range.
pub fn Region.contains(self, scores: [Int]) -> Bool {
  scores.size == @ranges.size and every i, range in @ranges { range.contains(scores[i]) }
}

// The number of points in the region. Three ranges of a few million each already overflow an Int.
pub fn Region.volume(self) -> big.Integer {
  var volume = big.Integer.from_int(1)
  for range in @ranges {
    volume = volume.mul(big.Integer.from_i128(i128(range.high) - i128(range.low) + 1))
  }

  volume
}
