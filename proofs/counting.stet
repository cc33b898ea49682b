// Shows that a region has no more points than `point_count` says, by numbering them.

part of region

pub proof fn fit_in(region: Region, points: [List<Int>]) {
  require every point in points { region.holds(point) }
  require points.all_distinct(point => point)
  claim points.size <= region.point_count()

  prove every point in points {
    0 <= position(region.ranges, point) < combinations(region.ranges)
  } by {
    position_is_in_range(region.ranges, point)
  }

  prove every j in 0..points.size {
    every i in 0..j {
      position(region.ranges, points[i]) != position(region.ranges, points[j])
    }
  } by {
    positions_differ(region.ranges, points[i], points[j])
  }

  has_a_combination(region.ranges)
  pigeonhole_in_range(points, point => position(region.ranges, point), 0, region.point_count())
}

// Reads a point's first scores as the digits of a number, with one digit for each range.
spec fn position(ranges: [Range], point: [Int]) -> Int {
  last = ranges.last() else return 0
  digit = (point.get(ranges.size - 1) else last.low) - last.low
  position(ranges[..ranges.size - 1], point) * (last.high - last.low + 1) + digit
}

spec fn starts_within(ranges: [Range], point: [Int]) -> Bool {
  ranges.size <= point.size
    and every i in 0..ranges.size { ranges[i].low <= point[i] <= ranges[i].high }
}

proof fn has_a_combination(ranges: [Range]) { claim combinations(ranges) >= 1 }

proof fn position_is_in_range(ranges: [Range], point: [Int]) {
  require starts_within(ranges, point)
  claim 0 <= position(ranges, point) < combinations(ranges)

  if ranges.size > 0 { position_is_in_range(ranges[..ranges.size - 1], point) }
}

proof fn positions_differ(ranges: [Range], point: [Int], other: [Int]) {
  require starts_within(ranges, point), starts_within(ranges, other)
  claim if position(ranges, point) == position(ranges, other) {
    every i in 0..ranges.size { point[i] == other[i] }
  }

  if ranges.size > 0 { positions_differ(ranges[..ranges.size - 1], point, other) }
}
