import ./samples { sample_plan, stand }

test "a ladder needs three firm spots that aren't in a line or too far apart" {
  var plan = sample_plan()
  expect plan.stand(0, Point(0, 0), Point(4, 0), Point(1, 3)) fails Refusal.soft_ground
  expect stand(edit plan, 0, "ABC") fails Refusal.in_a_line
  expect stand(edit plan, 0, "ABB") fails Refusal.in_a_line
  expect stand(edit plan, 0, "ADG") fails Refusal.too_wide
  expect plan.standing_count() == 0
}

test "a second ladder can't share a foot with the first, cross it or touch it" {
  var plan = sample_plan()
  stand(edit plan, 1, "CDH")
  expect stand(edit plan, 0, "BCG") fails Refusal.foot_taken(1)
  expect stand(edit plan, 0, "BEG") fails Refusal.tangles(1)
  stand(edit plan, 1, "AEF")
  expect stand(edit plan, 0, "BCG") fails Refusal.tangles(1)
}

test "a ladder can be moved over its own ground, and taking it down frees that ground" {
  var plan = sample_plan()
  stand(edit plan, 0, "ABF")
  stand(edit plan, 0, "ABG")
  expect plan.idle_picker() == 1
  expect plan.picker_with_foot(Point(4, 3)) == 0 and plan.picker_with_foot(Point(0, 3)) is none
  plan.take_down(0)
  stand(edit plan, 1, "ABG")
  expect plan.idle_picker() == 0
}
