// Finds a box's neighbors in a list of boxes that don't overlap, without looking at all of them.

import ./region { Region }

// Where each box is in the list, by its lowest corner and by its highest.
pub type Corners { by_lowest: Map<List<Int>, Size>, by_highest: Map<List<Int>, Size> }

pub fn Corners.new() -> Corners { Corners { by_lowest: Map(), by_highest: Map() } }

// Records that a box is now at this position.
pub fn Corners.record(edit self, region: Region, at: Size) {
  @by_lowest[region.ranges.map(range => range.low)] = at
  @by_highest[region.ranges.map(range => range.high)] = at
}

// Returns, in order, the positions of all the boxes that share a whole face with this one. There
// may be others among them, such as those of boxes that have left the list, so check each.
// The order decides which boxes are joined, so users' saved searches depend on it.
pub fn Corners.positions_beside(self, region: Region) -> List<Size> {
  var positions = List<Size>()
  var lowest = region.ranges.map(range => range.low)
  var highest = region.ranges.map(range => range.high)
  for objective, range in region.ranges {
    // A neighbor above has the same lowest corner, except that it starts where this range ends.
    if range.high.checked_add(1) is some(above) {
      lowest[objective] = above
      if @by_lowest.get(lowest) is some(at) { positions.push(at) }
      lowest[objective] = range.low
    }

    if range.low.checked_sub(1) is some(below) {
      highest[objective] = below
      if @by_highest.get(highest) is some(at) { positions.push(at) }
      highest[objective] = range.high
    }
  }

  positions.sorted()
}
