fn ladder_to(x: geometry.Column, y: geometry.Row) -> Ladder? {
  Ladder.on(try Triangle.through(Point(0, 0), Point(x, y), Point(1, 2)))
}

test "a ladder keeps its height at exactly the limit, and loses it just beyond" {
  expect ladder_to(4, 3)?.meters() == 4
  expect ladder_to(5, 1)?.meters() == 3
  expect ladder_to(7, 0)?.meters() == 3
  expect ladder_to(5, 5)?.meters() == 2
  expect ladder_to(8, 6)?.meters() == 2
  expect ladder_to(10, 1) is none
}

test "a ladder reaches its own kind and lower ones, but only over its feet" {
  ladder = ladder_to(7, 0) else panic("it should stand")
  expect ladder.reaches(Fruit { at: Point(2, 1), kind: :apple })
  expect ladder.reaches(Fruit { at: Point(4, 1), kind: :pear })
  expect not ladder.reaches(Fruit { at: Point(2, 1), kind: :plum })
  expect not ladder.reaches(Fruit { at: Point(5, 1), kind: :apple })
}
