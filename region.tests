import ./helpers { SmallBox, SmallPoint, box, points_of }

expect "{box([(-3, 4), (7, 7)])}" == "-3..=4 x 7..=7"

test "a region contains exactly its points" (small: SmallBox, point: SmallPoint) {
  expect small.region().contains(point.list()) == points_of(small.region()).has(point.list())
}

test "a region contains no point with too few or too many scores" {
  square = box([(0, 9), (0, 9)])
  expect not square.contains([1]) and not square.contains([1, 1, 1])
}

test "a region's volume is its number of points" (small: SmallBox) {
  expect small.region().volume().to_int() == points_of(small.region()).size
}

test "the widest ranges have an exact volume" {
  widest = (Int.min_value(), Int.max_value())
  expect box([widest, widest, widest]).volume() == big.Integer.from_int(2).pow(192)
}
