fn triangle(ax: Column, ay: Row, bx: Column, by: Row, cx: Column, cy: Row) -> Triangle {
  Triangle.through(Point(ax, ay), Point(bx, by), Point(cx, cy)) else panic("those are in a line")
}

test "points in a line make no triangle" {
  expect Triangle.through(Point(0, 0), Point(6, 3), Point(2, 1)) is none
  expect Triangle.through(Point(4, 4), Point(4, 4), Point(2, 1)) is none
}

test "a triangle contains its corners and edges, whichever way round it was given" {
  for shape in [triangle(0, 0, 9, 6, 0, 6), triangle(0, 0, 0, 6, 9, 6)] {
    expect shape.contains(Point(9, 6)) and shape.contains(Point(3, 2))
    expect shape.contains(Point(4, 3))
    expect not shape.contains(Point(5, 3))

    // This is on the line of an edge, but past its end.
    expect not shape.contains(Point(12, 8))
  }
}

test "triangles aren't apart if they cross, nest or only touch" {
  large = triangle(0, 0, 8, 0, 4, 6)
  expect not are_apart(large, triangle(0, 4, 8, 4, 9, 1))
  expect not are_apart(large, triangle(3, 1, 5, 1, 4, 3))
  expect not are_apart(large, triangle(6, 3, 9, 3, 9, 6))
  expect are_apart(large, triangle(7, 2, 9, 3, 9, 6))
}

fn edges(shape: Triangle) -> [(Point, Point); 3] {
  [(shape.a, shape.b), (shape.b, shape.c), (shape.c, shape.a)]
}

fn edges_cross(one: (Point, Point), other: (Point, Point)) -> Bool {
  side(one.0, one.1, other.0) * side(one.0, one.1, other.1) < 0
    and side(other.0, other.1, one.0) * side(other.0, other.1, one.1) < 0
}

fn meet_somewhere(one: Triangle, other: Triangle) -> Bool {
  one.corners().any(corner => other.contains(corner))
    or other.corners().any(corner => one.contains(corner))
    or edges(one).any(edge => edges(other).any(crossed => edges_cross(edge, crossed)))
}

test "triangles are apart unless a corner is inside or edges cross" (points: [Point; 6]) {
  one = Triangle.through(points[0], points[1], points[2]) else return
  other = Triangle.through(points[3], points[4], points[5]) else return
  expect are_apart(one, other) == not meet_somewhere(one, other)
}

test "triangles are apart unless they meet, for every pair on a small grid of borderline cases" {
  points = List.filled_by(16, i => Point(i % 4, i / 4))
  var shapes = List<Triangle>()
  for c in 0..16 {
    for b in 0..c {
      for a in 0..b {
        if Triangle.through(points[a], points[b], points[c]) is some(shape) { shapes.push(shape) }
      }
    }
  }

  expect shapes.size == 516
  for one in shapes {
    for other in shapes {
      expect are_apart(one, other) == not meet_somewhere(one, other)
    }
  }
}
