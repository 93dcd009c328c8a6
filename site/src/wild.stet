// Grows an orchard from a seed. A seed is in an orchard's link, so it has to go on giving the same
// orchard.
import random { Rng }
import ./geometry { Point, distance_squared, grid_height, grid_width }
import ./ladder { Fruit, Kind }
import ./orchard { LadderCount, Orchard }

const tree_kinds: List<Kind> = [:apple, :pear, :plum, :apple, :pear, :plum]

pub fn grow(seed: Int) -> Orchard {
  var rng = random.new(seed)
  ladder_count = 3 + rng.below(2)
  plant(edit rng, ladder_count)
}

// The trails choose how many ladders their orchards have.
pub fn grow_for(ladder_count: LadderCount, seed: Int) -> Orchard {
  var rng = random.new(seed)
  plant(edit rng, ladder_count)
}

fn plant(edit rng: Rng, ladder_count: LadderCount) -> Orchard {
  crop = grow_crop(edit rng)
  bare = shuffled_grid(edit rng).filter(point => not is_near_fruit(point, crop, 0))
  spots = spaced(bare.filter(point => is_near_fruit(point, crop, 5)), 4, ladder_count * 3 + 6)
  molehills =
    spaced(bare.filter(point => not spots.has(point) and not is_near_fruit(point, crop, 1)), 8, 7)
  Orchard(ladder_count, spots.sorted_by(spot => (spot.y, spot.x)), molehills, crop)
}

fn grow_crop(edit rng: Rng) -> List<Fruit> {
  claim result.all_distinct(fruit => fruit.at)

  trunks = spaced(shuffled_grid(edit rng, margin: 2), 10, tree_kinds.size)
  var crop = List<Fruit>()
  for at in shuffled_grid(edit rng, margin: 1) {
    tree = trunks.find_where(trunk => distance_squared(trunk, at) <= 2) else continue
    is_corner = distance_squared(trunks[tree], at) == 2
    if not is_corner or rng.below(3) == 0 { crop.push(Fruit { at, kind: tree_kinds[tree] }) }
  }

  crop
}

fn is_near_fruit(point: Point, crop: [Fruit], limit_squared: Int) -> Bool {
  crop.any(fruit => distance_squared(fruit.at, point) <= limit_squared)
}

fn shuffled_grid(edit rng: Rng, margin: Int = 0) -> List<Point> {
  claim result.all_distinct(point => point)

  var points = List<Point>()
  for y in margin..=grid_height - margin {
    invariant points.all_distinct(point => point) and every point in points { point.y < y }

    for x in margin..=grid_width - margin {
      invariant every point in points { point.y < y or (point.y == y and point.x < x) }

      points.push(Point(x, y))
    }
  }

  rng.shuffle(edit points)
  points
}

// Takes up to `most` of the points, passing over each that's too close to one already taken.
fn spaced(points: [Point], gap_squared: Int, most: Int) -> List<Point> {
  var taken = List<Point>()
  for point in points {
    if taken.size == most { break }
    if taken.all(other => distance_squared(point, other) >= gap_squared) { taken.push(point) }
  }

  taken
}
