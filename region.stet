// Boxes in the space of scores. A point in that space is a list with one score for each objective.
//
// Users' saved searches depend on exactly where this file cuts a box, on the order in which it
// returns the parts, and on which boxes it joins first. Another way could keep every claim true,
// and still change the requests, so that saved answers are rejected. replay.tests checks this.

part proofs/counting

import big
import bytes { Bytes }
import json { Json }
import ./corners { Corners }
import ./points { comes_after, matches_or_beats, ties_before }

// The scores that one objective may have. Both ends are included.
pub data Range { low: Int, high: Int } where low <= high

// A box, with one range for each objective. It always holds at least one point.
pub data Region { ranges: List<Range> }

claim every region: Region { region.holds(region.lowest_corner()) }

// Users save requests to resume a search, and only this module can allow that.
Range is Json, Bytes
Region is Json, Bytes

pub Range is Shown {
  fn text(self) -> Text { "{@low}..={@high}" }
}

pub Region is Shown {
  fn text(self) -> Text { @ranges.map(range => "{range}").join(" x ") }
}

pub fn Range.contains(self, score: Int) -> Bool { @low <= score <= @high }

// Whether there's one score for each objective, and each is within its range.
pub fn Region.contains(self, scores: [Int]) -> Bool {
  claim result == @holds(scores)

  scores.size == @ranges.size and every i, range in @ranges { range.contains(scores[i]) }
}

// The number of points in the region. Three ranges of a few million each already overflow an Int.
pub fn Region.volume(self) -> big.Integer {
  claim result.value() == @point_count()

  var volume = big.Integer.from_int(1)
  for range in @ranges {
    volume = volume.mul(big.Integer.from_i128(i128(range.high) - i128(range.low) + 1))
  }

  volume
}

// Whether these scores match or beat any of the region's points.
internal fn Region.has_point_matched_or_beaten_by(self, scores: [Int]) -> Bool {
  require scores.size == @ranges.size
  claim if not result {
    every point: List<Int> { not (@holds(point) and matches_or_beats(scores, point)) }
  }

  every i, range in @ranges { scores[i] <= range.high }
}

// Whether any of the region's points matches or beats these scores.
internal fn Region.could_match_or_beat(self, scores: [Int]) -> Bool {
  require scores.size == @ranges.size
  claim if not result {
    every point: List<Int> { not (@holds(point) and matches_or_beats(point, scores)) }
  }

  claim result == matches_or_beats(@lowest_corner(), scores)

  every i, range in @ranges { range.low <= scores[i] }
}

// Returns these scores, with any that's below its range raised to that range's lower end. They
// match or beat the same points of the region as before.
internal fn Region.raised(self, scores: [Int]) -> List<Int> {
  require scores.size == @ranges.size

  List.filled_by(scores.size, i => max(scores[i], @ranges[i].low))
}

// Cuts away the points that these scores match or beat, and returns the rest as separate boxes.
// Each box has the points that are better on one objective, and on none of those before it.
internal fn Region.parts_unbeaten_by(self, scores: [Int]) -> List<Region> {
  require scores.size == @ranges.size
  claim every part in result { part.ranges.size == @ranges.size }
  claim every point: List<Int> {
    times_held(result, point) == Int(@holds(point) and not matches_or_beats(scores, point))
  }

  if not @has_point_matched_or_beaten_by(scores) { return [self] }
  var parts = List<Region>(), rest = self
  for objective, score in scores {
    // `rest` shrinks toward the beaten corner, and the parts hold all that it has lost.
    invariant every point: List<Int> {
      times_held(parts, point) == Int(@holds(point) and not rest.holds(point))
    }

    range = @ranges[objective]
    if range.low < score {
      parts.push(rest.with_range(objective, Range { low: range.low, high: score - 1 }))
      rest.ranges[objective] = Range { low: score, high: range.high }
    }
  }

  parts
}

// Returns, as separate boxes, the points that come after these scores when the objectives are
// compared in order. Each box has the points that are worse on one objective, and tie on all of
// those before it. There may be scores for just the first few objectives.
internal fn Region.parts_after(self, scores: [Int]) -> List<Region> {
  proved require @holds_point_starting_with(scores)
  claim every part in result { part.ranges.size == @ranges.size }
  claim every point: List<Int> {
    times_held(result, point) == Int(@holds(point) and comes_after(point, scores))
  }

  var parts = List<Region>(), rest = self
  for objective, score in scores {
    invariant every point: List<Int> {
      times_held(parts, point) == Int(
        @holds(point) and comes_after(point, scores) and not ties_before(point, scores, objective)
      )
    }

    range = @ranges[objective]
    if score < range.high {
      parts.push(rest.with_range(objective, Range { low: score + 1, high: range.high }))
    }

    rest.ranges[objective] = Range { low: score, high: score }
  }

  parts
}

// Returns, as separate boxes, the points that don't come before this floor.
internal fn Region.parts_from(self, floor: [Int]) -> List<Region> {
  proved require @allows_floor(floor)
  claim every part in result { part.ranges.size == @ranges.size }
  claim every point: List<Int> {
    times_held(result, point) == Int(@holds(point) and not comes_after(floor, point))
  }

  var tied = self
  for objective, score in floor { tied.ranges[objective] = Range { low: score, high: score } }
  joined(@parts_after(floor) + [tied])
}

// Returns, as separate boxes, the points that aren't in `inner`. Each box has the points that are
// below or above it on one objective, and within it on all of those before.
internal fn Region.parts_outside(self, inner: Region) -> List<Region> {
  proved require @includes(inner)
  claim if self == inner { result.is_empty() }
  claim every part in result { part.ranges.size == @ranges.size }
  claim every point: List<Int> {
    times_held(result, point) == Int(@holds(point) and not inner.holds(point))
  }

  var parts = List<Region>(), rest = self
  for objective, kept in inner.ranges {
    // `rest` shrinks to `inner`, and the parts hold all that it has lost.
    invariant rest.ranges.size == @ranges.size and every i in 0..@ranges.size {
      rest.ranges[i] == if i < objective { inner.ranges[i] } else { @ranges[i] }
    }

    invariant every point: List<Int> {
      times_held(parts, point) == Int(@holds(point) and not rest.holds(point))
    }

    range = @ranges[objective]
    if range.low < kept.low {
      parts.push(rest.with_range(objective, Range { low: range.low, high: kept.low - 1 }))
    }

    if kept.high < range.high {
      parts.push(rest.with_range(objective, Range { low: kept.high + 1, high: range.high }))
    }

    rest.ranges[objective] = kept
  }

  parts
}

// Returns the same points in fewer boxes, by joining those that share a whole face. Each box costs
// the solver at least one request, and cuts leave many thin ones side by side. If boxes overlap,
// some joins may be missed.
internal fn joined(regions: [Region]) -> List<Region> {
  claim every part in result {
    any region in regions { part.ranges.size == region.ranges.size }
  }

  claim every point: List<Int> { times_held(result, point) == times_held(regions, point) }

  var done = List<Region>(), corners = Corners.new()
  for region in regions { add_joined(edit done, edit corners, region) }
  done
}

fn add_joined(edit regions: List<Region>, edit corners: Corners, take region: Region) {
  claim every part in regions {
    part.ranges.size == (old region).ranges.size or (old regions).has(part)
  }

  claim every point: List<Int> {
    times_held(regions, point) == times_held(old regions, point) + Int((old region).holds(point))
  }

  var grown = take region
  while first_join(grown, regions, corners) is some((at, both)) {
    invariant grown.ranges.size == (old region).ranges.size
    invariant every point: List<Int> {
      times_held(regions, point) + Int(grown.holds(point))
        == times_held(old regions, point) + Int((old region).holds(point))
    }

    decreases regions.size

    grown = both
    _ = regions.swap_remove(at)
    if regions.get(at) is some(moved) { corners.record(moved, at) }
  }

  corners.record(grown, regions.size)
  regions.push(grown)
}

// Returns the position of the first box that shares a whole face with this one, and the box that
// the two make up.
fn first_join(region: Region, others: [Region], corners: Corners) -> (Size, Region)? {
  claim if result is some((at, both)) {
    at < others.size and region.joined_with(others[at]) == both
  }

  for at in corners.positions_beside(region) {
    if at < others.size and region.joined_with(others[at]) is some(both) { return (at, both) }
  }

  none
}

// Returns the box that the two make up, if they share a whole face.
fn Region.joined_with(self, other: Region) -> Region? {
  claim if result is some(joint) {
    joint.ranges.size == @ranges.size and every point: List<Int> {
      Int(joint.holds(point)) == Int(@holds(point)) + Int(other.holds(point))
    }
  }

  objective = try @only_difference(other)
  both = try @ranges[objective].joined_with(other.ranges[objective])
  @with_range(objective, both)
}

// Returns the objective whose range differs, if there's exactly one.
fn Region.only_difference(self, other: Region) -> Size? {
  claim if result is some(odd) {
    odd < @ranges.size == other.ranges.size
      and every i in 0..@ranges.size { i == odd or @ranges[i] == other.ranges[i] }
  }

  if @ranges.size != other.ranges.size { return none }
  for objective, range in @ranges {
    if range != other.ranges[objective] {
      return if @ranges[objective + 1..] == other.ranges[objective + 1..] {
        objective
      } else {
        none
      }
    }
  }

  none
}

// Returns the range that the two make up, if one starts just after the other ends.
fn Range.joined_with(self, other: Range) -> Range? {
  is_just_before = @high < other.low and @high + 1 == other.low
  is_just_after = other.high < @low and other.high + 1 == @low
  if not (is_just_before or is_just_after) { return none }
  Range { low: min(@low, other.low), high: max(@high, other.high) }
}

fn Region.with_range(self, objective: Size, range: Range) -> Region {
  require objective < @ranges.size

  var changed = self
  changed.ranges[objective] = range
  changed
}

// The claims are written in terms of these definitions, which are never compiled.

pub spec fn Region.holds(self, point: [Int]) -> Bool {
  point.size == @ranges.size
    and every i in 0..point.size { @ranges[i].low <= point[i] <= @ranges[i].high }
}

// Whether these are scores for the first few objectives, or for all, and each is within its range.
internal spec fn Region.holds_point_starting_with(self, scores: [Int]) -> Bool {
  scores.size <= @ranges.size
    and every i in 0..scores.size { @ranges[i].low <= scores[i] <= @ranges[i].high }
}

// Whether a solver may give up on this region with this floor.
pub spec fn Region.allows_floor(self, floor: [Int]) -> Bool { @holds_point_starting_with(floor) }

// Whether there are as many ranges, and each includes the other region's.
pub spec fn Region.includes(self, other: Region) -> Bool {
  @ranges.size == other.ranges.size and every i in 0..@ranges.size {
    @ranges[i].low <= other.ranges[i].low and other.ranges[i].high <= @ranges[i].high
  }
}

pub spec fn Region.lowest_corner(self) -> [Int] { @ranges.map(range => range.low) }

// Counting the boxes that hold a point says at once that none is lost and that no two overlap.
pub spec fn times_held(regions: [Region], point: [Int]) -> Int {
  regions.count(region => region.holds(point))
}

pub spec fn Region.point_count(self) -> Int { combinations(@ranges) }

// The number of ways to choose one score from each range.
spec fn combinations(ranges: [Range]) -> Int {
  last = ranges.last() else return 1
  combinations(ranges[..ranges.size - 1]) * (last.high - last.low + 1)
}
