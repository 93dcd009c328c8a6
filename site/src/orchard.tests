test "a map is read row by row, and its spots are lettered in that order" {
  orchard = Orchard.from_map(2, ". 1 o\no ^ 3\n2 . .")
  expect orchard.spots == [Point(2, 0), Point(0, 1)]
  expect orchard.letter_of(Point(0, 1)) == "B"
  expect orchard.molehills == [Point(1, 1)]
  expect orchard.crop.map(fruit => fruit.at) == [Point(1, 0), Point(2, 1), Point(0, 2)]
  expect orchard.crop.map(fruit => fruit.kind) == [:apple, :plum, :pear]
}
