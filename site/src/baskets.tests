import ./samples { random_plan, trail_keys }

// On a phone, where fruit is drawn largest, it reaches 40 from its center. A basket reaches 57.
fn expect_clear_baskets(key: Str, seed: Int) {
  plan = random_plan(key, seed)
  hung = places(plan).filter_map(place => place)
  expect hung.size == plan.standing_count()
  left = plan.orchard.crop.filter(fruit => not harvest.picked(plan).has(fruit))
  for i, place in hung {
    expect left.all(fruit => (position_of(fruit.at) - place).length() > 40.0 + 57.0)
    expect hung[..i].all(other => (other - place).length() > 57.0 * 2.0)
  }
}

test "no basket hangs under fruit that's left, or on another, in the season" (seed: Int) {
  expect_clear_baskets("{each(1..=12)}", seed)
}

test "no basket hangs under fruit that's left, or on another, on a trail" {
  for i, key in trail_keys() { expect_clear_baskets(key, i) }
}
