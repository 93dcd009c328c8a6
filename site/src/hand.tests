import ./samples { sample_plan, spot, stand }

fn choose_all(letters: Str, edit plan: Plan) -> Hand {
  var hand = Hand.empty
  for letter in letters.bytes { hand = hand.choose(spot(plan, letter), edit plan) }
  hand
}

test "three spots make a ladder, and a foot that's chosen again is taken back" {
  var plan = sample_plan(), expected = sample_plan()
  stand(edit expected, 0, "ABF")
  expect choose_all(each("ABF", "CCABF", "ACCBF", "CACBF"), edit plan) == :empty
  expect plan == expected
}

test "choosing a standing foot lifts it, and the ladder moves once it's put down" {
  var plan = sample_plan(), expected = sample_plan()
  stand(edit expected, 0, "ABG")
  expect choose_all("ABFF", edit plan) == :two_feet(0, Point(0, 0), Point(4, 0))
  expect choose_all("FG", edit plan) == :empty
  expect plan == expected
}

test "a hopeless foot is refused at once" {
  var plan = sample_plan()
  expect choose_all("AD", edit plan) fails Refusal.too_wide
  expect choose_all("CDHE", edit plan) fails Refusal.tangles(0)
  expect choose_all("BC", edit plan) fails Refusal.foot_taken(0)
  expect choose_all("ABFG", edit plan) fails Refusal.none_spare
}
