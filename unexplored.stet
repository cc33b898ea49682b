// The space that no answer has ruled out yet, as boxes that don't overlap.

import big
import ./points { comes_after, matches_or_beats }
import ./region { Region, joined, times_held }

// Each insertion moves all the larger entries, so for more than this many it's faster to sort.
const most_to_insert_singly = 16

type Entry { region: Region, volume: big.Integer }
  claim @volume.value() == @region.point_count()

// The entries go from the smallest to the largest, so that the next one to ask about is the
// cheapest to remove.
pub type Unexplored { pub readonly objective_count: Size, entries: List<Entry> }
  claim every entry in @entries { entry.region.ranges.size == @objective_count }
  claim is_in_order(@entries)
  claim every point: List<Int> { entries_holding(@entries, point) <= 1 }

pub fn Unexplored.new(take whole: Region) -> Unexplored {
  claim result.objective_count == (old whole).ranges.size
  claim every point: List<Int> { result.holds(point) == (old whole).holds(point) }

  Unexplored { objective_count: whole.ranges.size, entries: [entry_for(whole)] }
}

pub fn Unexplored.largest(self) -> Region? {
  claim (result is none) == @regions().is_empty()
  claim if result is some(largest) {
    @regions().has(largest)
      and every other in @regions() { other.point_count() <= largest.point_count() }
  }

  @entries.last()?.region
}

pub fn Unexplored.largest_first(self) -> List<Region> {
  claim result == @regions()
  claim every point: List<Int> { times_held(result, point) == Int(@holds(point)) }

  var regions = @entries.map(entry => entry.region)
  regions.reverse()
  regions
}

// Whether any unexplored point matches or beats these scores.
pub fn Unexplored.reaches(self, scores: [Int]) -> Bool {
  require scores.size == @objective_count
  claim if not result {
    every point: List<Int> { not (@holds(point) and matches_or_beats(point, scores)) }
  }

  claim if result {
    any point: List<Int> { @holds(point) and matches_or_beats(point, scores) }
  }

  @entries.any(entry => entry.region.reaches(scores))
}

pub fn Unexplored.remove_largest(edit self) {
  proved require @largest() is not none
  claim (old self).largest() is some(asked) and every point: List<Int> {
    @holds(point) == ((old self).holds(point) and not asked.holds(point))
  }

  _ = @entries.pop()
}

// Removes `least` from the largest box, along with the points there that come before it.
pub fn Unexplored.remove_up_to(edit self, least: [Int]) {
  proved require @largest() is some(largest) and largest.holds(least)
  claim (old self).largest() is some(largest) and every point: List<Int> {
    @holds(point)
      == if largest.holds(point) { comes_after(point, least) } else { (old self).holds(point) }
  }

  asked = @entries.pop() else panic("there's a largest box")
  insert_all(edit @entries, asked.region.parts_after(least))
}

// Removes, from every box, the points that these scores match or beat.
pub fn Unexplored.remove_beaten_by(edit self, scores: [Int]) {
  require scores.size == @objective_count
  claim every point: List<Int> {
    @holds(point) == ((old self).holds(point) and not matches_or_beats(scores, point))
  }

  var parts = List<Region>()
  for at, entry in @entries {
    invariant every part in parts { part.ranges.size == @objective_count }
    invariant every point: List<Int> {
      times_held(parts, point) + entries_holding(
        @entries[..at].filter(other => not other.region.is_reached_by(scores)),
        point,
      ) == if matches_or_beats(scores, point) { 0 } else { entries_holding(@entries[..at], point) }
    }

    if entry.region.is_reached_by(scores) { parts.append(entry.region.parts_unbeaten_by(scores)) }
  }

  @entries.retain(entry => not entry.region.is_reached_by(scores))
  insert_all(edit @entries, joined(parts))
}

fn entry_for(take region: Region) -> Entry { Entry { volume: region.volume(), region } }

// A new entry goes after all the earlier ones of its size.
fn insert_all(edit entries: List<Entry>, regions: [Region]) {
  proved require is_in_order(entries)
  claim is_in_order(entries)
  claim every entry in entries { (old entries).has(entry) or regions.has(entry.region) }
  claim every point: List<Int> {
    entries_holding(entries, point)
      == entries_holding(old entries, point) + times_held(regions, point)
  }

  if regions.size <= most_to_insert_singly {
    for region in regions { insert(edit entries, entry_for(region)) }
  } else {
    for region in regions { entries.push(entry_for(region)) }
    entries.sort_with((a, b) => a.volume.compare(b.volume) < 0)
  }
}

fn insert(edit entries: List<Entry>, take entry: Entry) {
  proved require is_in_order(entries)
  claim is_in_order(entries)
  claim every other in entries { other == old entry or (old entries).has(other) }
  claim every point: List<Int> {
    entries_holding(entries, point)
      == entries_holding(old entries, point) + Int((old entry).region.holds(point))
  }

  at = entries.partition_point(other => other.volume.compare(entry.volume) <= 0)
  entries.insert(at, entry)
}

// The claims are written in terms of these definitions, which are never compiled.

pub spec fn Unexplored.holds(self, point: [Int]) -> Bool { entries_holding(@entries, point) > 0 }

pub spec fn Unexplored.regions(self) -> [Region] { @entries.map(entry => entry.region).reversed() }

spec fn entries_holding(entries: [Entry], point: [Int]) -> Int {
  entries.count(entry => entry.region.holds(point))
}

spec fn is_in_order(entries: [Entry]) -> Bool {
  every j in 0..entries.size {
    every i in 0..j { entries[i].volume.value() <= entries[j].volume.value() }
  }
}
