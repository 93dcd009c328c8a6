// geometry.stet decides everything by which side of a line a point is on. This file proves that its
// answers agree with another definition: a triangle is all the weighted averages of its corners.
// That also covers the ground between the grid's points.
import ./geometry { Point, Triangle, are_apart, side }

// A weight for each corner of a triangle.
pub spec data Weights { a: Int, b: Int, c: Int }

pub spec fn total(weights: Weights) -> Int { weights.a + weights.b + weights.c }

pub spec fn is_average(weights: Weights) -> Bool {
  weights.a >= 0 and weights.b >= 0 and weights.c >= 0 and total(weights) > 0
}

// The average is at these two sums, each divided by the total weight.
pub spec fn sum_x(triangle: Triangle, weights: Weights) -> Int {
  weights.a * triangle.a.x + weights.b * triangle.b.x + weights.c * triangle.c.x
}

pub spec fn sum_y(triangle: Triangle, weights: Weights) -> Int {
  weights.a * triangle.a.y + weights.b * triangle.b.y + weights.c * triangle.c.y
}

pub spec fn balances_at(triangle: Triangle, weights: Weights, point: Point) -> Bool {
  is_average(weights)
    and sum_x(triangle, weights) == total(weights) * point.x
    and sum_y(triangle, weights) == total(weights) * point.y
}

pub spec fn weights_for(triangle: Triangle, point: Point) -> Weights {
  Weights {
    a: side(triangle.b, triangle.c, point),
    b: side(triangle.c, triangle.a, point),
    c: side(triangle.a, triangle.b, point),
  }
}

// Which side of a line an average is on, times its total weight.
spec fn average_side(from: Point, to: Point, triangle: Triangle, weights: Weights) -> Int {
  (to.x - from.x) * (sum_y(triangle, weights) - total(weights) * from.y)
    - (to.y - from.y) * (sum_x(triangle, weights) - total(weights) * from.x)
}

// If all three corners are on one side of a line, so is every average of them.
proof fn average_follows_corners(from: Point, to: Point, triangle: Triangle, weights: Weights) {
  require is_average(weights)

  spec a = side(from, to, triangle.a)
  spec b = side(from, to, triangle.b)
  spec c = side(from, to, triangle.c)
  claim if a >= 0 and b >= 0 and c >= 0 { average_side(from, to, triangle, weights) >= 0 }
  claim if a < 0 and b < 0 and c < 0 { average_side(from, to, triangle, weights) < 0 }

  prove average_side(from, to, triangle, weights) == weights.a * a + weights.b * b + weights.c * c
}

proof fn average_is_inside(triangle: Triangle, weights: Weights) {
  require is_average(weights)
  claim average_side(triangle.a, triangle.b, triangle, weights) >= 0
  claim average_side(triangle.b, triangle.c, triangle, weights) >= 0
  claim average_side(triangle.c, triangle.a, triangle, weights) >= 0

  // Each edge has two corners on it, and the third on its right.
  average_follows_corners(triangle.a, triangle.b, triangle, weights)
  average_follows_corners(triangle.b, triangle.c, triangle, weights)
  average_follows_corners(triangle.c, triangle.a, triangle, weights)
}

proof fn point_follows_average(
  from: Point,
  to: Point,
  triangle: Triangle,
  weights: Weights,
  point: Point,
) {
  require balances_at(triangle, weights, point)
  claim (average_side(from, to, triangle, weights) >= 0) == (side(from, to, point) >= 0)
}

pub proof fn contains_only_averages(triangle: Triangle, point: Point) {
  require triangle.contains(point)
  claim balances_at(triangle, weights_for(triangle, point), point)
}

pub proof fn contains_every_average(triangle: Triangle, weights: Weights, point: Point) {
  require balances_at(triangle, weights, point)
  claim triangle.contains(point)

  average_is_inside(triangle, weights)
  point_follows_average(triangle.a, triangle.b, triangle, weights, point)
  point_follows_average(triangle.b, triangle.c, triangle, weights, point)
  point_follows_average(triangle.c, triangle.a, triangle, weights, point)
}

proof fn shut_out_ground_differs(one: Triangle, here: Weights, other: Triangle, there: Weights) {
  require one.shuts_out(other)
  require is_average(here) and is_average(there) and total(here) == total(there)
  claim sum_x(one, here) != sum_x(other, there) or sum_y(one, here) != sum_y(other, there)

  average_is_inside(one, here)
  average_follows_corners(one.a, one.b, other, there)
  average_follows_corners(one.b, one.c, other, there)
  average_follows_corners(one.c, one.a, other, there)
}

// Any two fractions can be given the same denominator, so equal totals leave nothing out.
pub proof fn apart_shares_no_ground(one: Triangle, here: Weights, other: Triangle, there: Weights) {
  require are_apart(one, other)
  require is_average(here) and is_average(there) and total(here) == total(there)
  claim sum_x(one, here) != sum_x(other, there) or sum_y(one, here) != sum_y(other, there)

  if one.shuts_out(other) {
    shut_out_ground_differs(one, here, other, there)
  } else {
    shut_out_ground_differs(other, there, one, here)
  }
}

proof fn shut_out_point_is_outside(one: Triangle, other: Triangle, point: Point) {
  require one.shuts_out(other) and other.contains(point)
  claim not one.contains(point)

  weights = weights_for(other, point)
  contains_only_averages(other, point)  // So the point is beyond any edge that the corners are.
  average_follows_corners(one.a, one.b, other, weights)
  average_follows_corners(one.b, one.c, other, weights)
  average_follows_corners(one.c, one.a, other, weights)
  point_follows_average(one.a, one.b, other, weights, point)
  point_follows_average(one.b, one.c, other, weights, point)
  point_follows_average(one.c, one.a, other, weights, point)
}

pub proof fn apart_shares_no_point(one: Triangle, other: Triangle, point: Point) {
  require are_apart(one, other)
  claim not (one.contains(point) and other.contains(point))
  claim not (one.has_corner(point) and other.has_corner(point))

  if one.shuts_out(other) and other.contains(point) { shut_out_point_is_outside(one, other, point) }
  if other.shuts_out(one) and one.contains(point) { shut_out_point_is_outside(other, one, point) }
}
