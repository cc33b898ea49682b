import random
import ./helpers {
  SmallBox, SmallPoint, box, box_around, cube, is_no_worse, points_of, points_of_all, square,
}

expect "{box([(-3, 4), (7, 7)])}" == "-3..=4 x 7..=7"

test "a region contains exactly its points" (small: SmallBox, point: SmallPoint) {
  expect small.region().contains(point.list()) == points_of(small.region()).has(point.list())
}

test "a region contains no point with too few or too many scores" {
  expect not square.contains([1]) and not square.contains([1, 1, 1])
}

test "a region contains its points at the ends of the integers" {
  (least, most) = (Int.min_value(), Int.max_value())
  expect box([(least, most), (least, most)]).contains([least, most])
  expect not box([(least + 1, most)]).contains([least])
  expect not box([(least, most - 1)]).contains([most])
}

test "a region's volume is its number of points" (small: SmallBox) {
  expect small.region().volume().to_int() == points_of(small.region()).size
}

test "the widest ranges have an exact volume" {
  widest = (Int.min_value(), Int.max_value())
  expect box([widest, widest, widest]).volume() == big.Integer.from_int(2).pow(192)
}

expect square.parts_unbeaten_by([3, 5]) == [box([(0, 2), (0, 9)]), box([(3, 9), (0, 4)])]

test "a cut keeps each unbeaten point once" (small: SmallBox, point: SmallPoint) {
  (whole, scores) = (small.region(), point.list())
  unbeaten = points_of(whole).filter(other => not is_no_worse(scores, other))
  expect points_of_all(whole.parts_unbeaten_by(scores)) == unbeaten
}

expect square.parts_after([3, 5]) == [box([(4, 9), (0, 9)]), box([(3, 3), (6, 9)])]

test "a cut keeps each later point once" (small: SmallBox) {
  whole = small.region()
  points = points_of(whole)
  for at, scores in points {
    expect points_of_all(whole.parts_after(scores)) == points[at + 1..]
  }
}

test "a floor keeps each point that doesn't come before it once" (small: SmallBox) {
  whole = small.region()
  points = points_of(whole)
  size = each(0..=3)
  for scores in points {
    floor = scores[..size]
    expect points_of_all(whole.parts_from(floor)) == points.filter(point => point[..size] >= floor)
  }
}

test "a floor doesn't split a box where its scores are the lowest" {
  size = each(1..=3)
  expect cube.parts_from([0, 0, 0][..size]) == [cube]
  expect cube.parts_from([3, 0, 0][..size]) == [box([(3, 9), (0, 9), (0, 9)])]
}

expect box([(0, 11), (-2, 9)]).parts_outside(square)
  == [box([(10, 11), (-2, 9)]), box([(0, 9), (-2, -1)])]

test "a cut keeps each point outside an inner box once" (small: SmallBox, other: SmallBox) {
  inner = small.region()
  whole = box_around(inner, other.region())
  outside = points_of(whole).filter(point => not inner.contains(point))
  expect points_of_all(whole.parts_outside(inner)) == outside
}

test "cuts work at the ends of the integers" {
  (least, most) = (Int.min_value(), Int.max_value())
  line = box([(least, most)])
  expect line.parts_unbeaten_by([least]).is_empty() and line.parts_after([most]).is_empty()
  expect line.parts_unbeaten_by([most]) == [box([(least, most - 1)])]
  expect line.parts_after([least]) == [box([(least + 1, most)])]
  expect line.parts_outside(line).is_empty()
  expect line.parts_outside(box([(least + 1, most - 1)]))
    == [box([(least, least)]), box([(most, most)])]
}

test "boxes are joined for as long as any two share a whole face" {
  quarters = [
    box([(0, 4), (0, 4)]),
    box([(5, 9), (5, 9)]),
    box([(5, 9), (0, 4)]),
    box([(0, 4), (5, 9)]),
  ]
  expect joined(quarters) == [square]
}

test "boxes that have a gap, overlap or share part of a face aren't joined" {
  other = each(box([(6, 9), (0, 4)]), box([(4, 9), (0, 4)]), box([(5, 9), (0, 3)]))
  expect joined([box([(0, 4), (0, 4)]), other]).size == 2
}

test "the ends of the integers don't touch" {
  (least, most) = (Int.min_value(), Int.max_value())
  expect joined([box([(1, most)]), box([(least, -1)])]).size == 2
  expect joined([box([(0, most)]), box([(least, -1)])]) == [box([(least, most)])]
}

test "joining keeps each point as often as it was there" (
  cells: List<SmallPoint>,
  small: SmallBox,
) {
  regions = cells.map(cell => box(cell.list().map(score => (score, score)))) + [small.region()]
  expect points_of_all(joined(regions)) == points_of_all(regions)
}

// Joins each box with the first that fits, by trying them all.
fn plain_joined(regions: [Region]) -> List<Region> {
  var done = List<Region>()
  for region in regions {
    var grown = region
    while done.find_where(other => grown.joined_with(other) is not none) is some(at) {
      grown = grown.joined_with(done.swap_remove(at)) else panic("they fit")
    }

    done.push(grown)
  }

  done
}

test "separate boxes are joined just as if every pair were tried" (small: SmallBox, seed: Int) {
  var rng = random.new(seed), cells = List<Region>()
  for point in points_of(small.region()) {
    if rng.below(5) > 0 { cells.push(box(point.map(score => (score, score)))) }
  }

  rng.shuffle(edit cells)
  expect joined(cells) == plain_joined(cells)
}
