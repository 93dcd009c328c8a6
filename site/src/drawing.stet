// Positions in the picture. They're only for drawing and pointing, and no rule depends on them.
import ./geometry { Point, Triangle, grid_height, grid_width }

// The length of a pace in the picture, which has a pace of margin all round the grid.
pub const pace = 100
pub const width = (grid_width + 2) * pace
pub const height = (grid_height + 2) * pace
pub const view_box = "{-pace} {-pace} {width} {height}"

pub data Position { x: F64, y: F64 }
pub Position is vector

pub fn position_of(point: Point) -> Position {
  Position { x: F64(point.x * pace), y: F64(point.y * pace) }
}

pub fn Position.pair(self) -> Text { "{@x.to_fixed(0)},{@y.to_fixed(0)}" }

pub fn move_to(point: Point) -> Text { "translate({position_of(point).pair()})" }

// A number below `limit` that looks random but is always the same, so that leaves aren't all alike.
pub fn scatter(seed: Int, limit: Int) -> Int {
  (seed * seed * 7919 + seed * 104_729) % 1009 % limit
}

pub fn seed_of(point: Point) -> Int { point.y * 17 + point.x + 1 }
