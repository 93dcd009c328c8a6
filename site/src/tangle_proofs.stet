// geometry_proofs.stet shows that triangles which are called apart share no ground. This file shows
// the converse, so that no stance is refused without cause: the others really do meet.
import ./geometry { Point, Triangle, are_apart, side }
import ./geometry_proofs {
  Weights, contains_only_averages, is_average, sum_x, sum_y, total, weights_for,
}

// Some point, which may be between those of the grid, is in both triangles.
pub spec fn share_ground(one: Triangle, other: Triangle) -> Bool {
  opaque

  any here: Weights {
    any there: Weights { meet_at(one, here, other, there) }
  }
}

pub spec fn meet_at(one: Triangle, here: Weights, other: Triangle, there: Weights) -> Bool {
  is_average(here)
    and is_average(there)
    and total(here) == total(there)
    and sum_x(one, here) == sum_x(other, there)
    and sum_y(one, here) == sum_y(other, there)
}

// A corner of one is in the other, or else two of their edges cross.
pub proof fn tangled_triangles_meet(one: Triangle, other: Triangle) {
  require not are_apart(one, other)
  claim share_ground(one, other)

  bearings_show_meeting(one, other)
  bearings_show_meeting(other, one)
  bearings_agree(one, other)
  bearings_agree(other, one)
  some_case_holds(bearings(one, other), bearings(other, one))
}

// Where each corner of one triangle is, as weights of another's corners. A weight is negative if
// the point is beyond the edge that faces that corner.
spec data Bearings { a: Weights, b: Weights, c: Weights }

spec fn bearings(from: Triangle, seen: Triangle) -> Bearings {
  Bearings {
    a: weights_for(from, seen.a),
    b: weights_for(from, seen.b),
    c: weights_for(from, seen.c),
  }
}

// Each field of the result is about one edge, and says which side of it the three corners are on.
spec fn by_edge(seen: Bearings) -> Bearings {
  Bearings {
    a: Weights { a: seen.a.a, b: seen.b.a, c: seen.c.a },
    b: Weights { a: seen.a.b, b: seen.b.b, c: seen.c.b },
    c: Weights { a: seen.a.c, b: seen.b.c, c: seen.c.c },
  }
}

spec fn alike(x: Int, y: Int) -> Bool { (x > 0 and y > 0) or (x < 0 and y < 0) }
spec fn opposed(x: Int, y: Int) -> Bool { (x > 0 and y < 0) or (x < 0 and y > 0) }
spec fn all_negative(w: Weights) -> Bool { w.a < 0 and w.b < 0 and w.c < 0 }
spec fn none_negative(w: Weights) -> Bool { w.a >= 0 and w.b >= 0 and w.c >= 0 }
spec fn some_positive(w: Weights) -> Bool { w.a > 0 or w.b > 0 or w.c > 0 }

spec fn is_shut_out(seen: Bearings) -> Bool {
  edges = by_edge(seen)
  all_negative(edges.a) or all_negative(edges.b) or all_negative(edges.c)
}

spec fn has_corner_inside(seen: Bearings) -> Bool {
  none_negative(seen.a) or none_negative(seen.b) or none_negative(seen.c)
}

// An edge has the other triangle's corners on these `sides`, and its own ends have these weights.
spec fn is_crossed(sides: Weights, from: Weights, to: Weights) -> Bool {
  (opposed(sides.b, sides.c) and opposed(from.a, to.a))
    or (opposed(sides.c, sides.a) and opposed(from.b, to.b))
    or (opposed(sides.a, sides.b) and opposed(from.c, to.c))
}

spec fn has_crossing(seen: Bearings, back: Bearings) -> Bool {
  edges = by_edge(seen)
  is_crossed(edges.a, back.b, back.c)
    or is_crossed(edges.b, back.c, back.a)
    or is_crossed(edges.c, back.a, back.b)
}

spec fn pulls_right(w: Weights, sides: Weights) -> Bool {
  alike(w.a, sides.a) or alike(w.b, sides.b) or alike(w.c, sides.c)
}

spec fn pulls_left(w: Weights, sides: Weights) -> Bool {
  opposed(w.a, sides.a) or opposed(w.b, sides.b) or opposed(w.c, sides.c)
}

// An edge's own ends are on it, so their weights can't pull only one way. The third corner is on
// its right.
spec fn fits_edge(sides: Weights, from: Weights, to: Weights, third: Weights) -> Bool {
  pulls_right(from, sides) == pulls_left(from, sides)
    and pulls_right(to, sides) == pulls_left(to, sides)
    and pulls_right(third, sides)
    and some_positive(third)
}

spec fn agree(seen: Bearings, back: Bearings) -> Bool {
  edges = by_edge(seen)
  fits_edge(edges.a, back.b, back.c, back.a)
    and fits_edge(edges.b, back.c, back.a, back.b)
    and fits_edge(edges.c, back.a, back.b, back.c)
}

// Only the signs of the eighteen weights matter here, so the prover can go through the cases.
proof fn some_case_holds(seen: Bearings, back: Bearings) {
  require agree(seen, back) and agree(back, seen)
  require not is_shut_out(seen) and not is_shut_out(back)
  claim has_corner_inside(seen) or has_corner_inside(back) or has_crossing(seen, back)
}

proof fn bearings_agree(one: Triangle, other: Triangle) {
  claim agree(bearings(one, other), bearings(other, one))
  claim is_shut_out(bearings(one, other)) == one.shuts_out(other)

  edge_fits(one.a, one.b, one.c, other)
  edge_fits(one.b, one.c, one.a, other)
  edge_fits(one.c, one.a, one.b, other)
}

spec fn sides_of(from: Point, to: Point, other: Triangle) -> Weights {
  Weights { a: side(from, to, other.a), b: side(from, to, other.b), c: side(from, to, other.c) }
}

proof fn edge_fits(from: Point, to: Point, third: Point, other: Triangle) {
  require side(from, to, third) > 0
  claim fits_edge(
    sides_of(from, to, other),
    weights_for(other, from),
    weights_for(other, to),
    weights_for(other, third),
  )

  side_follows_pulls(from, to, other, from)
  side_follows_pulls(from, to, other, to)
  side_follows_pulls(from, to, other, third)
}

proof fn side_follows_pulls(from: Point, to: Point, other: Triangle, point: Point) {
  spec w = weights_for(other, point)
  spec sides = sides_of(from, to, other)
  claim some_positive(w)
  claim if side(from, to, point) > 0 { pulls_right(w, sides) }
  claim if side(from, to, point) == 0 { pulls_right(w, sides) == pulls_left(w, sides) }

  sum_follows_pulls(w, sides, side(other.a, other.b, other.c), side(from, to, point))
}

proof fn sum_follows_pulls(w: Weights, sides: Weights, scale: Int, outcome: Int) {
  require scale > 0 and w.a * sides.a + w.b * sides.b + w.c * sides.c == scale * outcome
  claim if outcome > 0 { pulls_right(w, sides) }
  claim if outcome == 0 { pulls_right(w, sides) == pulls_left(w, sides) }
}

proof fn bearings_show_meeting(one: Triangle, other: Triangle) {
  claim if has_corner_inside(bearings(one, other)) {
    share_ground(one, other) and share_ground(other, one)
  }

  claim if has_crossing(bearings(one, other), bearings(other, one)) { share_ground(one, other) }

  corner_meets(one, other, other.a)
  corner_meets(one, other, other.b)
  corner_meets(one, other, other.c)
  crossed_edge_meets(one, one.a, one.b, other)
  crossed_edge_meets(one, one.b, one.c, other)
  crossed_edge_meets(one, one.c, one.a, other)
}

proof fn corner_meets(one: Triangle, other: Triangle, corner: Point) {
  require other.has_corner(corner)
  claim if one.contains(corner) { share_ground(one, other) and share_ground(other, one) }

  if one.contains(corner) {
    contains_only_averages(one, corner)
    here = weights_for(one, corner)
    meeting(one, here, other, all_on(other, corner, total(here)))
  }
}

proof fn crossed_edge_meets(one: Triangle, from: Point, to: Point, other: Triangle) {
  require one.has_corner(from) and one.has_corner(to)
  claim if is_crossed(sides_of(from, to, other), weights_for(other, from), weights_for(other, to)) {
    share_ground(one, other)
  }

  edges_meet(one, from, to, other, other.a, other.b)
  edges_meet(one, from, to, other, other.b, other.c)
  edges_meet(one, from, to, other, other.c, other.a)
}

// Where pq crosses rs, each end's weight is how far the opposite end is from the other line.
proof fn edges_meet(one: Triangle, p: Point, q: Point, other: Triangle, r: Point, s: Point) {
  require one.has_corner(p) and one.has_corner(q) and other.has_corner(r) and other.has_corner(s)

  spec cross = opposed(side(p, q, r), side(p, q, s)) and opposed(side(r, s, p), side(r, s, q))
  claim if cross { share_ground(one, other) }

  if cross {
    crossing_point(p, q, r, s)
    meeting(
      one,
      between(one, p, side(r, s, q).abs(), q, side(r, s, p).abs()),
      other,
      between(other, r, side(p, q, s).abs(), s, side(p, q, r).abs()),
    )
  }
}

proof fn crossing_point(p: Point, q: Point, r: Point, s: Point) {
  require opposed(side(p, q, r), side(p, q, s)) and opposed(side(r, s, p), side(r, s, q))

  spec (at_p, at_q) = (side(r, s, q).abs(), side(r, s, p).abs())
  spec (at_r, at_s) = (side(p, q, s).abs(), side(p, q, r).abs())
  claim at_p + at_q == at_r + at_s
  claim at_p * p.x + at_q * q.x == at_r * r.x + at_s * s.x
  claim at_p * p.y + at_q * q.y == at_r * r.y + at_s * s.y
}

spec fn all_on(triangle: Triangle, corner: Point, weight: Int) -> Weights {
  opaque

  require triangle.has_corner(corner) and weight > 0
  claim is_average(result) and total(result) == weight
  claim sum_x(triangle, result) == weight * corner.x
    and sum_y(triangle, result) == weight * corner.y

  if corner == triangle.a { return Weights { a: weight, b: 0, c: 0 } }
  if corner == triangle.b { return Weights { a: 0, b: weight, c: 0 } }
  Weights { a: 0, b: 0, c: weight }
}

spec fn between(triangle: Triangle, p: Point, at_p: Int, q: Point, at_q: Int) -> Weights {
  opaque

  require triangle.has_corner(p) and triangle.has_corner(q) and at_p > 0 and at_q > 0
  claim is_average(result) and total(result) == at_p + at_q
  claim sum_x(triangle, result) == at_p * p.x + at_q * q.x
  claim sum_y(triangle, result) == at_p * p.y + at_q * q.y

  (first, second) = (all_on(triangle, p, at_p), all_on(triangle, q, at_q))
  Weights { a: first.a + second.a, b: first.b + second.b, c: first.c + second.c }
}

proof fn meeting(one: Triangle, here: Weights, other: Triangle, there: Weights) {
  require meet_at(one, here, other, there)
  claim share_ground(one, other) and share_ground(other, one)
}
