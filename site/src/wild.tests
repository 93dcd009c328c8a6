import ./solver

test "no two things in a wild orchard are on the same point" (seed: Int) {
  orchard = grow(seed)
  points = orchard.spots + orchard.molehills + orchard.crop.map(fruit => fruit.at)
  expect Set.of(points).size == points.size
}

test "a wild orchard has every kind of fruit, and plenty that can be picked" {
  orchard = grow(each(0..60))
  expect Kind.all.all(kind => orchard.crop.any(fruit => fruit.kind == kind))
  expect solver.best_count(orchard) >= 10
}

test "a seed goes on giving the same orchard, with its spots lettered in reading order" {
  orchard = grow(20_270_108)
  expect (orchard.ladder_count, orchard.crop.size, solver.best_count(orchard)) == (4, 32, 24)
  expect orchard.spots[..4] == [Point(4, 0), Point(11, 0), Point(1, 1), Point(6, 1)]
}
