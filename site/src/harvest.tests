import ./samples { sample_plan, stand }

test "with no ladders, nothing is picked" { expect picked(sample_plan()).is_empty() }

test "fruit on an edge is picked, and fruit that's too high is left" {
  var plan = sample_plan()
  stand(edit plan, 0, "ABF")
  stand(edit plan, 1, "CDH")
  expect basket(plan, 0).map(fruit => fruit.at) == [Point(2, 0), Point(1, 1)]
  expect basket(plan, 1).map(fruit => fruit.at) == [Point(8, 1), Point(10, 1), Point(8, 2)]
  expect picked(plan).size == 5
}

expect star_targets(17) == [9, 14, 17]
expect [8, 9, 13, 14, 16, 17].map(count => stars(count, 17)) == [0, 1, 1, 2, 2, 3]

test "the pickers take turns, until the fuller basket has the last of the fruit" {
  var plan = sample_plan()
  stand(edit plan, 0, "ABF")
  stand(edit plan, 1, "CDH")
  expect picking_order(plan).filter_map(fruit => picker_of(plan, fruit)) == [0, 1, 0, 1, 1]
}
