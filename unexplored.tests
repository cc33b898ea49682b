import ./helpers { SmallBox, SmallPoint, box, is_no_worse, points_of, points_of_all }

// The first number in up_to or set_aside picks one of the largest waiting box's points, and the
// second says how many of its scores make the floor.
type Change = largest | up_to(u8) | beaten_by(SmallPoint) | set_aside(u8, u8) | retry

test "the boxes hold what a plain list of points does" (small: SmallBox, changes: List<Change>) {
  var space = Unexplored.new(small.region()), model = points_of(small.region())
  var aside = List<List<Int>>()
  for change in changes {
    asked = space.largest_waiting().map(largest => points_of(largest)) else []
    match change {
      :largest | :up_to(_) | :set_aside(_, _) if asked.is_empty() => {}
      :largest => {
        space.remove_largest_waiting()
        model.retain(point => not asked.has(point))
      }
      :up_to(pick) => {
        least = asked[Int(pick) % asked.size]
        space.remove_up_to(least)
        model.retain(point => not asked.has(point) or point > least)
      }
      :beaten_by(found) => {
        space.remove_beaten_by(found.list())
        model.retain(point => not is_no_worse(found.list(), point))
        aside.retain(point => not is_no_worse(found.list(), point))
      }
      :set_aside(pick, size) => {
        floor = asked[Int(pick) % asked.size][..Int(size) % 4]
        space.set_largest_waiting_aside(floor)
        model.retain(point => not asked.has(point) or point[..floor.size] >= floor)
        aside.append(asked.filter(point => model.has(point)))
      }
      :retry => {
        space.retry()
        aside.clear()
      }
    }

    (regions, regions_aside) = (space.all_largest_first(), space.aside_largest_first())
    expect points_of_all(regions) == model and space.is_empty() == model.is_empty()
    expect points_of_all(regions_aside) == aside.sorted()
    expect regions_aside == regions.filter(region => regions_aside.has(region))
    expect regions.map(region => -points_of(region).size).is_sorted()
    expect space.largest_waiting() == regions.first_where(region => not regions_aside.has(region))
  }
}

test "a box that's added keeps just the points that nothing found matches or beats" (
  small: SmallBox,
  points: List<SmallPoint>,
) {
  (first, found) = (box([(3, 4), (0, 1), (0, 1)]), points.map(point => point.list()))
  var space = Unexplored.new(first)
  space.set_largest_waiting_aside([])
  space.add_unbeaten(small.region(), found)

  unbeaten =
    points_of(small.region()).filter(point => not found.any(scores => is_no_worse(scores, point)))
  regions = space.all_largest_first()
  expect points_of_all(regions) == unbeaten + points_of(first)
  expect regions.map(region => -points_of(region).size).is_sorted()
  expect space.aside_largest_first() == [first]
}

test "of two huge boxes that differ by one point, the larger comes first" {
  huge = 1 << 62
  for (first, second) in [(huge + 1, huge), (huge, huge + 1)] {
    var space = Unexplored.new(box([(0, 0), (1, first)]))
    insert_all(edit space.waiting, [entry_for(box([(1, 1), (1, second)]))])
    expect space.largest_waiting()?.volume().to_int() == huge + 1
  }
}

test "the parts that a cut leaves side by side become one box" {
  var space = Unexplored.new(box([(0, 9), (0, 4)]))
  insert_all(edit space.waiting, [entry_for(box([(0, 9), (5, 9)]))])
  space.remove_beaten_by([3, 0])
  expect space.all_largest_first() == [box([(0, 2), (0, 9)])]
}

test "a part that's set aside is only joined to others that are" {
  var space = Unexplored.new(box([(0, 9), (0, 2)]))
  insert_all(edit space.waiting, entries_for([box([(0, 9), (3, 5)]), box([(0, 9), (6, 9)])]))
  space.set_largest_waiting_aside([])
  space.set_largest_waiting_aside([])
  space.remove_beaten_by([3, 0])
  expect space.aside_largest_first() == [box([(0, 2), (3, 9)])]
  expect space.largest_waiting() == box([(0, 2), (0, 2)])
}

test "a retry puts equally large boxes back in the order that they had" {
  count = each(1, most_to_insert_singly, most_to_insert_singly + 1, 200)
  var space = Unexplored.new(box([(-1, -1), (0, 0)]))
  insert_all(edit space.waiting, List.filled_by(count, at => entry_for(box([
    (at, at),
    (0, at % 3),
  ]))))
  before = space.all_largest_first()
  for _ in 0..count { space.set_largest_waiting_aside([]) }
  expect space.all_largest_first() == before and space.aside_largest_first() == before[..count]
  space.retry()
  expect space.all_largest_first() == before
}

test "of equally large boxes the later comes first, however many are added at once" {
  count = each(1, most_to_insert_singly, most_to_insert_singly + 1, 200)
  regions = List.filled_by(2 * count, at => box([(at, at), (0, at % 3)]))
  var entries = List<Entry>()
  insert_all(edit entries, entries_for(regions[..count]))
  insert_all(edit entries, entries_for(regions[count..]))
  expect entries.map(entry => entry.region) == regions.sorted_by(region => points_of(region).size)
}
