// Points and triangles on the orchard's grid. All of it is in whole numbers, so a point that's on
// an edge is exactly on it.

// The grid is measured in paces, from its top left corner.
pub const grid_width = 12
pub const grid_height = 9

pub type Column = Int where 0 <= it <= grid_width
pub type Row = Int where 0 <= it <= grid_height
pub data Point { x: Column, y: Row }

pub fn Point.new(x: Column, y: Row) -> Point { Point { x, y } }

// Distances are compared by their squares, which need no rounding.
pub fn distance_squared(a: Point, b: Point) -> Int {
  (a.x - b.x) * (a.x - b.x) + (a.y - b.y) * (a.y - b.y)
}

// This is positive if the point is on the right of someone who walks from `from` to `to`, negative
// if it's on their left, and zero if it's on their line.
pub fn side(from: Point, to: Point, point: Point) -> Int {
  (to.x - from.x) * (point.y - from.y) - (to.y - from.y) * (point.x - from.x)
}

// The corners go clockwise, so the inside is on the right of every edge.
pub type Triangle { pub readonly a: Point, pub readonly b: Point, pub readonly c: Point }
  claim side(@a, @b, @c) > 0

// Returns none if the points are in a line.
pub fn Triangle.through(a: Point, b: Point, c: Point) -> Triangle? {
  claim (result is none) == (side(a, b, c) == 0)
  claim if result is some(made) {
    made.a == a and ((made.b, made.c) == (b, c) or (made.b, made.c) == (c, b))
  }

  turn = side(a, b, c)
  if turn == 0 { return none }
  if turn > 0 { Triangle { a, b, c } } else { Triangle { a, b: c, c: b } }
}

pub fn Triangle.corners(self) -> [Point; 3] { [@a, @b, @c] }

pub fn Triangle.has_corner(self, point: Point) -> Bool { point == @a or point == @b or point == @c }

// A triangle includes its edges and its corners.
pub fn Triangle.contains(self, point: Point) -> Bool {
  side(@a, @b, point) >= 0 and side(@b, @c, point) >= 0 and side(@c, @a, point) >= 0
}

pub fn Triangle.longest_edge_squared(self) -> Int {
  max(distance_squared(@a, @b), max(distance_squared(@b, @c), distance_squared(@c, @a)))
}

// Two triangles have no point in common just when one lies wholly beyond an edge of the other.
pub fn are_apart(one: Triangle, other: Triangle) -> Bool {
  one.shuts_out(other) or other.shuts_out(one)
}

pub fn Triangle.shuts_out(self, other: Triangle) -> Bool {
  other.is_left_of(@a, @b) or other.is_left_of(@b, @c) or other.is_left_of(@c, @a)
}

fn Triangle.is_left_of(self, from: Point, to: Point) -> Bool {
  side(from, to, @a) < 0 and side(from, to, @b) < 0 and side(from, to, @c) < 0
}
