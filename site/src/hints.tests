import ./samples { random_plan }

test "following the hints leads from any muddle to a perfect harvest" {
  follow_hints("{each(1..=12)}", each(0..3))
}

test "the hints lead to a perfect harvest in daily and wild orchards" {
  number = each(10..30)
  follow_hints(each("2027-01-{number}", "wild-{number}"), number)
}

test "the hints lead to a perfect harvest on the trails" {
  number = each(1..=20) * 10
  follow_hints("{each("gentle", "tricky", "knotty")}-{number}", number)
}

fn follow_hints(key: Str, muddle_seed: Int) {
  var plan = random_plan(key, muddle_seed)

  // Each ladder comes down at most once, and goes up at most once.
  best = solver.best_count(plan.orchard)
  for _ in 0..2 * plan.ladders.size {
    match next_step(plan, best) {
      :ready => break
      :take_down(picker) => plan.take_down(picker)
      :stand(picker, feet) => plan.stand(picker, feet.a, feet.b, feet.c)
    }
  }

  expect harvest.picked(plan).size == best
  expect next_step(plan, best) == :ready
}
