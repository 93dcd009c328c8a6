import random
import ./season

test "following the hints leads from any muddle to a perfect harvest" {
  index = each(0..12)
  var plan = Plan(season.levels[index].orchard), rng = random.new(each(0..3))
  for _ in 0..40 {
    feet = rng.sample(plan.orchard.spots, 3)
    plan.stand(rng.below(plan.ladders.size), feet[0], feet[1], feet[2]) catch _ { continue }
  }

  // Each ladder comes down at most once, and goes up at most once.
  best = solver.best_count(plan.orchard)
  for _ in 0..2 * plan.ladders.size {
    match next_step(plan, best) {
      :ready => break
      :take_down(picker) => plan.take_down(picker)
      :stand(picker, feet) => plan.stand(picker, feet.a, feet.b, feet.c)
    }
  }

  expect harvest.picked(plan).size == best
}
