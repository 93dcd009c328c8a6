// The rules once more, written from README.md and by other methods: areas for what's inside, and
// crossings for what's tangled. It must call none of the code that it checks.
import ./geometry { Point }
import ./orchard { Orchard }

pub type Feet = [Point; 3]

// Twice the area, which is negative if the corners go counterclockwise.
fn area(a: Point, b: Point, c: Point) -> Int {
  a.x * (b.y - c.y) + b.x * (c.y - a.y) + c.x * (a.y - b.y)
}

fn covers(feet: Feet, at: Point) -> Bool {
  [a, b, c] = feet
  area(at, b, c).abs() + area(a, at, c).abs() + area(a, b, at).abs() == area(a, b, c).abs()
}

fn edges(feet: Feet) -> [(Point, Point); 3] {
  [(feet[0], feet[1]), (feet[1], feet[2]), (feet[2], feet[0])]
}

fn is_within(feet: Feet, paces: Int) -> Bool {
  edges(feet).all(((p, q)) => (p.x - q.x).pow(2) + (p.y - q.y).pow(2) <= paces * paces)
}

pub fn can_stand(feet: Feet) -> Bool {
  area(feet[0], feet[1], feet[2]) != 0 and is_within(feet, 10)
}

pub fn tangle(one: Feet, other: Feet) -> Bool {
  one.any(foot => covers(other, foot))
    or other.any(foot => covers(one, foot))
    or edges(one).any(((p, q)) => edges(other).any(((r, s)) => cross(p, q, r, s)))
}

fn cross(p: Point, q: Point, r: Point, s: Point) -> Bool {
  area(p, q, r) * area(p, q, s) < 0 and area(r, s, p) * area(r, s, q) < 0
}

pub fn fruit_count(orchard: Orchard, feet: Feet) -> Int {
  orchard.crop.count(fruit => {
    widest = match fruit.kind {
      :apple => 10
      :pear => 7
      :plum => 5
    }

    covers(feet, fruit.at) and is_within(feet, widest)
  })
}

// Every ladder that can stand, with how much it picks.
fn all_ladders(orchard: Orchard) -> List<(Feet, Int)> {
  var ladders = List<(Feet, Int)>()
  for i, a in orchard.spots {
    for j, b in orchard.spots[..i] {
      for c in orchard.spots[..j] {
        if can_stand([a, b, c]) { ladders.push(([a, b, c], fruit_count(orchard, [a, b, c]))) }
      }
    }
  }

  ladders
}

// Tries every set of ladders that each pick something, with no ordering and no bound.
pub fn best_count(orchard: Orchard) -> Int {
  best_of(all_ladders(orchard).filter(ladder => ladder.1 > 0), orchard.ladder_count)
}

fn best_of(ladders: [(Feet, Int)], spare: Int) -> Int {
  if spare == 1 { return ladders.map(ladder => ladder.1).max() else 0 }
  var best = 0
  for i, (feet, count) in ladders {
    rest = ladders[..i].filter(other => not tangle(feet, other.0))
    best = max(best, count + best_of(rest, spare - 1))
  }

  best
}

// What each grab picks. A grab goes on standing ladders even where they pick nothing.
pub fn grabs(orchard: Orchard) -> List<Int> { grabs_of(all_ladders(orchard), orchard.ladder_count) }

fn grabs_of(ladders: [(Feet, Int)], spare: Int) -> List<Int> {
  if spare == 0 { return [0] }
  most = ladders.map(ladder => ladder.1).max() else return [0]
  ladders.filter(ladder => ladder.1 == most).flat_map(((feet, count)) => {
    rest = ladders.filter(other => not tangle(feet, other.0))
    grabs_of(rest, spare - 1).map(later => count + later)
  })
}

pub fn grade(orchard: Orchard, best: Int) -> Text {
  counts = grabs(orchard)
  if counts.has(best) { return "Gentle" }
  if counts.any(count => count * 100 / best >= 80) { "Tricky" } else { "Knotty" }
}

pub fn can_reach_each_fruit(orchard: Orchard) -> Bool {
  ladders = all_ladders(orchard)
  orchard.crop.all(fruit => {
    alone = Orchard(1, [], [], [fruit])
    ladders.any(ladder => fruit_count(alone, ladder.0) == 1)
  })
}
