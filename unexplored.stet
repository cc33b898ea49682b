// The space that no answer has ruled out yet, as boxes that don't overlap. Each box is either
// waiting to be asked about, or set aside until a retry.
//
// Users' saved searches depend on the order of the cuts and joins here, and on how ties in size are
// broken. Another order could keep every claim true, and still change the requests, so that saved
// answers are rejected. replay.tests checks this.

import big
import ./points { are_ordered, comes_after, is_covered, matches_or_beats }
import ./region { Region, joined, times_held }

// Each insertion moves all the larger entries, so for more than this many it's faster to sort.
const most_to_insert_singly = 16

type Entry { region: Region, volume: big.Integer }
  claim @volume.value() == @region.point_count()

// The waiting entries go from the smallest to the largest, so that the next one to ask about is the
// cheapest to remove. The others are in the order that they were set aside, and are only sorted
// when they're listed or put back, so that setting one aside is cheap too.
pub type Unexplored { pub readonly objective_count: Size, waiting: List<Entry>, aside: List<Entry> }
  claim have_objectives(@waiting, @objective_count) and have_objectives(@aside, @objective_count)
  claim is_in_order(@waiting)
  claim every point: List<Int> {
    entries_holding(@waiting, point) + entries_holding(@aside, point) <= 1
  }

pub fn Unexplored.new(take whole: Region) -> Unexplored {
  claim result.objective_count == (old whole).ranges.size
  claim every point: List<Int> {
    result.holds(point) == (old whole).holds(point) and not result.is_set_aside(point)
  }

  Unexplored { objective_count: whole.ranges.size, waiting: [entry_for(whole)], aside: [] }
}

pub fn Unexplored.is_empty(self) -> Bool { @waiting.is_empty() and @aside.is_empty() }

// Returns the largest box that isn't set aside.
pub fn Unexplored.largest_waiting(self) -> Region? {
  claim (result is none) == every region: Region { not @has_waiting(region) }
  claim if result is some(largest) {
    @has_waiting(largest) and not @has_aside(largest) and every other: Region {
      if @has_waiting(other) { other.point_count() <= largest.point_count() }
    }
  }

  prove if @waiting.last() is some(last) {
    @has_waiting(last.region)
      and last.region.holds(last.region.lowest_corner())
      and entries_holding(@waiting, last.region.lowest_corner()) >= 1
  }

  @waiting.last()?.region
}

// Lists all the boxes, waiting or set aside, in the order that a retry would give them.
pub fn Unexplored.all_largest_first(self) -> List<Region> {
  claim every point: List<Int> { times_held(result, point) == Int(@holds(point)) }
  claim every region: Region {
    result.has(region) == (@has_waiting(region) or @has_aside(region))
  }

  claim is_largest_first(result)

  // With nothing to merge, this saves a copy of every entry.
  if @aside.is_empty() { return regions_from_last(@waiting) }
  var entries = @waiting
  put_back(edit entries, @aside)
  regions_from_last(entries)
}

pub fn Unexplored.aside_largest_first(self) -> List<Region> {
  claim every point: List<Int> { times_held(result, point) == Int(@is_set_aside(point)) }
  claim every region: Region { result.has(region) == @has_aside(region) }
  claim is_largest_first(result)

  var entries = List<Entry>()
  put_back(edit entries, @aside)
  regions_from_last(entries)
}

// Whether any unexplored point matches or beats these scores.
pub fn Unexplored.could_match_or_beat(self, scores: [Int]) -> Bool {
  proved require scores.size == @objective_count
  claim if not result {
    every point: List<Int> { not (@holds(point) and matches_or_beats(point, scores)) }
  }

  claim if result {
    any point: List<Int> { @holds(point) and matches_or_beats(point, scores) }
  }

  @waiting.any(entry => entry.region.could_match_or_beat(scores))
    or @aside.any(entry => entry.region.could_match_or_beat(scores))
}

pub fn Unexplored.remove_largest_waiting(edit self) {
  proved require @largest_waiting() is not none
  claim (old self).largest_waiting() is some(asked) and every point: List<Int> {
    @holds(point) == ((old self).holds(point) and not asked.holds(point))
  }

  _ = @waiting.pop()
}

// Removes `least` from the largest waiting box, along with the points there that come before it.
pub fn Unexplored.remove_up_to(edit self, least: [Int]) {
  proved require @largest_waiting() is some(largest) and largest.holds(least)
  claim (old self).largest_waiting() is some(largest) and every point: List<Int> {
    @holds(point)
      == if largest.holds(point) { comes_after(point, least) } else { (old self).holds(point) }
  }

  // This says the same by what's removed, which is how `Explorer.answer` has to put it.
  claim every point: List<Int> {
    if (old self).largest_waiting() is some(largest) and largest.holds(point) {
      @holds(point) == (not comes_after(least, point) and point != least)
    }
  } by {
    are_ordered(point, least)
  }

  asked = @waiting.pop() else panic("a box is waiting")
  insert_all(edit @waiting, entries_for(asked.region.parts_after(least)))
}

// Removes, from every box, the points that these scores match or beat.
pub fn Unexplored.remove_beaten_by(edit self, scores: [Int]) {
  proved require scores.size == @objective_count
  claim every point: List<Int> {
    @holds(point) == ((old self).holds(point) and not matches_or_beats(scores, point))
  }

  claim every point: List<Int> {
    @is_set_aside(point) == ((old self).is_set_aside(point) and not matches_or_beats(scores, point))
  }

  // The lists are cut separately, so that no part that's set aside is joined to one that isn't.
  waiting_parts = cut(edit @waiting, scores)
  insert_all(edit @waiting, waiting_parts)
  if not @aside.is_empty() {
    aside_parts = cut(edit @aside, scores)
    @aside.append(aside_parts)
  }
}

// Sets the largest waiting box aside, except for the points that come before the floor, which are
// removed.
pub fn Unexplored.set_largest_waiting_aside(edit self, floor: [Int]) {
  proved require @largest_waiting() is some(largest) and largest.allows_floor(floor)
  claim (old self).largest_waiting() is some(largest) and every point: List<Int> {
    @holds(point)
      == ((old self).holds(point) and not (largest.holds(point) and comes_after(floor, point)))
  }

  claim (old self).largest_waiting() is some(largest) and every point: List<Int> {
    @is_set_aside(point)
      == if largest.holds(point) {
        not comes_after(floor, point)
      } else {
        (old self).is_set_aside(point)
      }
  }

  asked = @waiting.pop() else panic("a box is waiting")
  @aside.append(entries_for(asked.region.parts_from(floor)))
}

// Puts back all the boxes that are set aside.
pub fn Unexplored.retry(edit self) {
  claim every point: List<Int> {
    @holds(point) == (old self).holds(point) and not @is_set_aside(point)
  }

  put_back(edit @waiting, @aside)
  @aside.clear()
}

// Adds the points of `wider` that are outside the `present` limits, except for those that any of
// the `found` scores matches or beats.
pub fn Unexplored.widen(edit self, present: Region, wider: Region, found: [List<Int>]) {
  proved require wider.includes(present) and wider.ranges.size == @objective_count
  proved require every scores in found { scores.size == @objective_count }
  proved require every point: List<Int> {
    if @holds(point) { present.holds(point) }
  }

  claim if wider == present { identical(self, old self) }
  claim every point: List<Int> {
    @holds(point)
      == ((old self).holds(point)
        or (wider.holds(point) and not present.holds(point) and not is_covered(point, found)))
  }

  rooms = wider.parts_outside(present)
  for at, room in rooms {
    invariant every point: List<Int> {
      @holds(point)
        == ((old self).holds(point)
          or (times_held(rooms[..at], point) > 0 and not is_covered(point, found)))
    }

    @add_unbeaten(room, found)
  }
}

// Adds the points of a new box that none of the `found` scores matches or beats.
fn Unexplored.add_unbeaten(edit self, room: Region, found: [List<Int>]) {
  proved require room.ranges.size == @objective_count
  proved require every scores in found { scores.size == @objective_count }
  proved require every point: List<Int> { not (room.holds(point) and @holds(point)) }
  claim every point: List<Int> {
    @holds(point)
      == ((old self).holds(point) or (room.holds(point) and not is_covered(point, found)))
  }

  // One solution may beat all of the room that another does. This order puts it first, so that the
  // other cuts nothing. The front's own order can cost the solver three times as many requests.
  in_order = found.sorted_by(scores => room.raised(scores))
  insert_all(edit @waiting, cut_by_each(room, in_order))
}

fn entry_for(take region: Region) -> Entry {
  claim result.region == old region

  Entry { volume: region.volume(), region }
}

fn entries_for(take regions: List<Region>) -> List<Entry> {
  claim every entry in result { (old regions).has(entry.region) }
  claim every point: List<Int> {
    entries_holding(result, point) == times_held(old regions, point)
  }

  // Unlike `map`, this moves each region and doesn't copy it.
  var entries = List<Entry>()
  entries.reserve(regions.size)
  for region in take regions { entries.push(entry_for(region)) }

  entries
}

fn regions_from_last(entries: [Entry]) -> List<Region> {
  claim every region: Region { result.has(region) == has_region(entries, region) }
  claim every point: List<Int> { times_held(result, point) == entries_holding(entries, point) }
  claim if is_in_order(entries) { is_largest_first(result) }

  var regions = entries.map(entry => entry.region)
  regions.reverse()
  regions
}

// Removes the entries that have a point which these scores match or beat, and returns new entries
// for the rest of their points.
fn cut(edit entries: List<Entry>, scores: [Int]) -> List<Entry> {
  proved require have_objectives(entries, scores.size)
  claim have_objectives(entries, scores.size) and have_objectives(result, scores.size)
  claim if is_in_order(old entries) { is_in_order(entries) }
  claim every point: List<Int> {
    entries_holding(entries, point) + entries_holding(result, point)
      == if matches_or_beats(scores, point) { 0 } else { entries_holding(old entries, point) }
  }

  // Most of a find's time goes on this pass, so it tests each entry only once.
  var parts = List<Region>(), kept = 0
  for at in 0..entries.size {
    invariant kept <= at and entries.size == (old entries).size
    invariant entries[at..] == (old entries)[at..]
    invariant entries[..kept] == (old entries)[..at].filter(other => other.is_spared_by(scores))
    invariant every part in parts { part.ranges.size == scores.size }
    invariant every point: List<Int> {
      times_held(parts, point)
          + entries_holding((old entries)[..at].filter(other => other.is_spared_by(scores)), point)
        == if matches_or_beats(scores, point) {
          0
        } else {
          entries_holding((old entries)[..at], point)
        }
    }

    if entries[at].region.has_point_matched_or_beaten_by(scores) {
      parts.append(entries[at].region.parts_unbeaten_by(scores))
    } else {
      if kept < at { entries.swap(kept, at) }
      kept += 1
    }
  }

  entries.truncate(kept)
  entries_for(joined(parts))
}

// Returns entries for the points of a box that none of the `found` scores matches or beats.
fn cut_by_each(region: Region, found: [List<Int>]) -> List<Entry> {
  proved require every scores in found { scores.size == region.ranges.size }
  claim have_objectives(result, region.ranges.size)
  claim every point: List<Int> {
    entries_holding(result, point) == Int(region.holds(point) and not is_covered(point, found))
  }

  var entries: List<Entry> = [entry_for(region)]
  for scores in found {
    parts = cut(edit entries, scores)
    entries.append(parts)
  }

  entries
}

// Of equally large entries, the one that was set aside first goes last, to be asked about first.
fn put_back(edit entries: List<Entry>, aside: [Entry]) {
  proved require is_in_order(entries)

  insert_all(edit entries, aside.reversed())
}

// A new entry goes after all the earlier ones of its size.
fn insert_all(edit entries: List<Entry>, take added: List<Entry>) {
  proved require is_in_order(entries)
  claim is_in_order(entries)
  claim entries.size == (old entries).size + (old added).size
  claim every entry: Entry {
    entries.has(entry) == ((old entries).has(entry) or (old added).has(entry))
  }

  claim if (old added).is_empty() { identical(entries, old entries) }
  claim every point: List<Int> {
    entries_holding(entries, point)
      == entries_holding(old entries, point) + entries_holding(old added, point)
  }

  if added.size <= most_to_insert_singly {
    for entry in take added { insert(edit entries, entry) }
  } else {
    entries.append(added)
    entries.sort_with((a, b) => a.volume.compare(b.volume) < 0)
  }
}

fn insert(edit entries: List<Entry>, take entry: Entry) {
  proved require is_in_order(entries)
  claim is_in_order(entries)
  claim every other: Entry {
    entries.has(other) == (other == old entry or (old entries).has(other))
  }

  claim every point: List<Int> {
    entries_holding(entries, point)
      == entries_holding(old entries, point) + Int((old entry).region.holds(point))
  }

  at = entries.partition_point(other => other.volume.compare(entry.volume) <= 0)
  entries.insert(at, entry)
}

// The claims are written in terms of these definitions, which are never compiled.

pub spec fn Unexplored.holds(self, point: [Int]) -> Bool {
  entries_holding(@waiting, point) > 0 or @is_set_aside(point)
}

pub spec fn Unexplored.is_set_aside(self, point: [Int]) -> Bool {
  entries_holding(@aside, point) > 0
}

pub spec fn Unexplored.has_waiting(self, region: Region) -> Bool { has_region(@waiting, region) }

pub spec fn Unexplored.has_aside(self, region: Region) -> Bool { has_region(@aside, region) }

spec fn has_region(entries: [Entry], region: Region) -> Bool {
  any entry in entries { entry.region == region }
}

spec fn is_largest_first(regions: [Region]) -> Bool {
  every j in 0..regions.size {
    every i in 0..j { regions[i].point_count() >= regions[j].point_count() }
  }
}

spec fn entries_holding(entries: [Entry], point: [Int]) -> Int {
  entries.count(entry => entry.region.holds(point))
}

// Whether these scores match or beat none of the entry's points.
spec fn Entry.is_spared_by(self, scores: [Int]) -> Bool {
  not @region.has_point_matched_or_beaten_by(scores)
}

spec fn have_objectives(entries: [Entry], count: Int) -> Bool {
  every entry in entries { entry.region.ranges.size == count }
}

spec fn is_in_order(entries: [Entry]) -> Bool {
  every j in 0..entries.size {
    every i in 0..j { entries[i].volume.value() <= entries[j].volume.value() }
  }
}
