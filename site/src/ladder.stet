// A ladder is the triangle of its feet, and its two farthest feet decide how high it stands.
import ./geometry { Point, Triangle, distance_squared }

// Each kind of fruit hangs at its own height. A ladder that's that high can have its feet up to
// `spread` paces apart.
pub table Kind | plural: Str | meters: Int | spread: Int {
  apple        | "apples"    | 2           | 10
  pear         | "pears"     | 3           | 7
  plum         | "plums"     | 4           | 5
}

pub data Fruit { at: Point, kind: Kind }

// The highest kind of fruit that a ladder reaches, or none if it's too wide to stand.
pub fn highest_kind(spread_squared: Int) -> Kind? {
  Kind.all.last_where(kind => spread_squared <= kind.spread * kind.spread)
}

pub type Ladder { pub readonly feet: Triangle, pub readonly top: Kind }
  claim highest_kind(@feet.longest_edge_squared()) == @top

// Returns none if the feet are too far apart.
pub fn Ladder.on(feet: Triangle) -> Ladder? {
  claim (result is none) == (feet.longest_edge_squared() > 10 * 10)
  claim if result is some(ladder) { ladder.feet == feet }

  Ladder { feet, top: try highest_kind(feet.longest_edge_squared()) }
}

pub fn Ladder.meters(self) -> Int { @top.meters }

pub fn Ladder.reaches(self, fruit: Fruit) -> Bool {
  @meters() >= fruit.kind.meters and @feet.contains(fruit.at)
}

pub proof fn height_follows_spread(ladder: Ladder) {
  spec feet = ladder.feet
  spec spread = max(
    distance_squared(feet.a, feet.b),
    max(distance_squared(feet.a, feet.c), distance_squared(feet.b, feet.c)),
  )
  claim spread <= 10 * 10
  claim ladder.meters() == if spread <= 5 * 5 { 4 } else if spread <= 7 * 7 { 3 } else { 2 }
}

pub proof fn reach_follows_spread(ladder: Ladder, fruit: Fruit) {
  spec widest = match fruit.kind {
    :apple => 10
    :pear => 7
    :plum => 5
  }

  claim ladder.reaches(fruit)
    == (ladder.feet.contains(fruit.at) and ladder.feet.longest_edge_squared() <= widest * widest)
}

pub proof fn wider_is_never_taller(narrow: Ladder, wide: Ladder) {
  require narrow.feet.longest_edge_squared() <= wide.feet.longest_edge_squared()
  claim wide.meters() <= narrow.meters()
}
