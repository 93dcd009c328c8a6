import ./notation

fn round_with(puzzle: Puzzle, ladders: [Text]) -> Round {
  var round = Round(puzzle)
  round.set_plan(notation.restore(round.plan.orchard, ladders))
  round
}

test "a harvest is counted a fruit at a time, and earns its stars" {
  var round = round_with(:numbered(4), ["ADH", "GIJ"])
  round.start_picking()
  expect round.pick_one() and round.count() == 1
  round.finish()
  expect (round.count(), round.best_possible, round.stars()) == (17, 23, 1)
}

test "a late step of a harvest that was called off counts nothing" {
  var round = round_with(:numbered(1), ["ADE"])
  round.start_picking()
  round.set_plan(Plan(round.plan.orchard))
  expect not round.pick_one()
  round.finish()
  expect round.phase == :planning and round.count() == 0
}
