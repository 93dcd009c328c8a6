// Positions in the picture. They're only for drawing and pointing, and no rule depends on them.
import ./geometry { Point, Triangle, grid_height, grid_width }

// The length of a pace in the picture, which has a pace of margin all round the grid.
pub const pace = 100
pub const width = (grid_width + 2) * pace
pub const height = (grid_height + 2) * pace
pub const aspect = F64(width) / F64(height)
pub const view_box = "{-pace} {-pace} {width} {height}"

pub data Position { x: F64, y: F64 }
pub Position is vector

pub fn position_of(point: Point) -> Position {
  Position { x: F64(point.x * pace), y: F64(point.y * pace) }
}

pub fn Position.pair(self) -> Text { "{@x.to_fixed(0)},{@y.to_fixed(0)}" }

pub fn move_to(point: Point) -> Text { "translate({position_of(point).pair()})" }

// A number below `limit` that looks random but is always the same, so that leaves aren't all alike.
pub fn scatter(seed: Int, limit: Int) -> Int {
  (seed * seed * 7919 + seed * 104_729) % 1009 % limit
}

pub fn seed_of(point: Point) -> Int { point.y * 17 + point.x + 1 }

pub fn Position.length(self) -> F64 { (@x * @x + @y * @y).sqrt() }

pub fn Position.toward(self, other: Position, share: F64) -> Position {
  self + (other - self) * share
}

pub fn Position.is_in(self, triangle: Triangle) -> Bool {
  corners = triangle.corners().map(corner => position_of(corner) - self)
  [(0, 1), (1, 2), (2, 0)].all(
    ((i, j)) => corners[i].x * corners[j].y >= corners[i].y * corners[j].x
  )
}

// Finds a pixel in the picture, which is shown `shown_width` pixels wide.
pub fn from_pixels(x: F64, y: F64, shown_width: F64) -> Position {
  scale = F64(width) / shown_width
  Position { x: x * scale - F64(pace), y: y * scale - F64(pace) }
}

pub fn outline(triangle: Triangle) -> Text {
  triangle.corners().map(corner => position_of(corner).pair()).join(" ")
}
