// The space that no answer has ruled out yet, as boxes that don't overlap.

import big
import ./region { Region, joined }

type Entry { region: Region, volume: big.Integer }

// The entries go from the smallest to the largest, so that the next one to ask about is the
// cheapest to remove.
pub type Unexplored { pub readonly objective_count: Size, entries: List<Entry> }

pub fn Unexplored.new(take whole: Region) -> Unexplored {
  Unexplored { objective_count: whole.ranges.size, entries: [entry_for(whole)] }
}

pub fn Unexplored.largest(self) -> Region? { @entries.last()?.region }

pub fn Unexplored.largest_first(self) -> List<Region> {
  var regions = @entries.map(entry => entry.region)
  regions.reverse()
  regions
}

// Whether any unexplored point matches or beats these scores.
pub fn Unexplored.reaches(self, scores: [Int]) -> Bool {
  require scores.size == @objective_count

  @entries.any(entry => entry.region.reaches(scores))
}

pub fn Unexplored.remove_largest(edit self) {
  require @largest() is not none

  _ = @entries.pop()
}

// Removes `least` from the largest box, along with the points there that come before it.
pub fn Unexplored.remove_up_to(edit self, least: [Int]) {
  require @largest() is some(largest) and largest.contains(least)

  asked = @entries.pop() else panic("there's a largest box")
  insert_all(edit @entries, asked.region.parts_after(least))
}

// Removes, from every box, the points that these scores match or beat.
pub fn Unexplored.remove_beaten_by(edit self, scores: [Int]) {
  require scores.size == @objective_count

  var parts = List<Region>()
  for entry in @entries {
    if entry.region.is_reached_by(scores) { parts.append(entry.region.parts_unbeaten_by(scores)) }
  }

  @entries.retain(entry => not entry.region.is_reached_by(scores))
  insert_all(edit @entries, joined(parts))
}

fn entry_for(take region: Region) -> Entry { Entry { volume: region.volume(), region } }

fn insert_all(edit entries: List<Entry>, regions: [Region]) {
  for region in regions { insert(edit entries, entry_for(region)) }
}

fn insert(edit entries: List<Entry>, take entry: Entry) {
  at = entries.partition_point(other => other.volume.compare(entry.volume) <= 0)
  entries.insert(at, entry)
}
