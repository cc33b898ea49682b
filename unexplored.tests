import ./helpers { SmallBox, SmallPoint, box, is_no_worse, points_of, points_of_all }

// The number in up_to picks one of the largest box's points.
type Removal = largest | up_to(u8) | beaten_by(SmallPoint)

test "the boxes hold what a plain list of points does" (small: SmallBox, removals: List<Removal>) {
  var space = Unexplored.new(small.region()), model = points_of(small.region())
  for removal in removals {
    asked = points_of(space.largest() else break)
    match removal {
      :largest => {
        space.remove_largest()
        model.retain(point => not asked.has(point))
      }
      :up_to(pick) => {
        least = asked[Int(pick) % asked.size]
        space.remove_up_to(least)
        model.retain(point => not asked.has(point) or point > least)
      }
      :beaten_by(found) => {
        space.remove_beaten_by(found.list())
        model.retain(point => not is_no_worse(found.list(), point))
      }
    }

    regions = space.largest_first()
    expect points_of_all(regions) == model
    expect regions.map(region => -points_of(region).size).is_sorted()
    expect space.largest() == regions.first()
  }
}

test "of two huge boxes that differ by one point, the larger comes first" {
  huge = 1 << 62
  for (first, second) in [(huge + 1, huge), (huge, huge + 1)] {
    var space = Unexplored.new(box([(0, 0), (1, first)]))
    insert_all(edit space.entries, [box([(1, 1), (1, second)])])
    expect space.largest()?.volume().to_int() == huge + 1
  }
}

test "the parts that a cut leaves side by side become one box" {
  var space = Unexplored.new(box([(0, 9), (0, 4)]))
  insert_all(edit space.entries, [box([(0, 9), (5, 9)])])
  space.remove_beaten_by([3, 0])
  expect space.largest_first() == [box([(0, 2), (0, 9)])]
}

test "of equally large boxes the later comes first, however many are added at once" {
  count = each(1, most_to_insert_singly, most_to_insert_singly + 1, 200)
  regions = List.filled_by(2 * count, at => box([(at, at), (0, at % 3)]))
  var entries = List<Entry>()
  insert_all(edit entries, regions[..count])
  insert_all(edit entries, regions[count..])
  expect entries.map(entry => entry.region) == regions.sorted_by(region => points_of(region).size)
}
