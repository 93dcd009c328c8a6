import random
import ./geometry { Point }
import ./ladder { Fruit, Kind }
import ./model
import ./samples { orchard_at, sample_plan, stand }

// Tries every plan, with no ordering and no bound, and asks the harvest for each one's count.
fn slow_best(plan: Plan, first_spot: Int) -> Int {
  var best: Int = harvest.picked(plan).size
  picker = plan.idle_picker() else return best
  spots = plan.orchard.spots
  for a in first_spot..spots.size {
    for b in a + 1..spots.size {
      for c in b + 1..spots.size {
        var next = copy plan
        next.stand(picker, spots[a], spots[b], spots[c]) catch _ { continue }
        best = max(best, slow_best(next, a + 1))
      }
    }
  }

  best
}

test "the search finds as much as trying every plan does" {
  var rng = random.new(each(0..40))
  spots = List.filled_by(11, _ => Point(rng.below(11), rng.below(8)))
  points = rng.sample(List.filled_by(88, i => Point(i % 11, i / 11)), 30)
  crop = points.map(at => Fruit { at, kind: Kind.all[rng.below(3)] })
  orchard = Orchard(rng.between(1, 3), spots, [], crop)
  expect best_count(orchard) == slow_best(Plan(orchard), 0)
}

test "the best of a daily or wild orchard is what the model finds" {
  number = each(1..=31)
  orchard = orchard_at(each("2027-01-{number.zero_pad(2)}", "wild-{number}"))
  expect best_count(orchard) == model.best_count(orchard)
}

test "a standing ladder is left where it is, even if it's badly placed" {
  var plan = sample_plan()
  stand(edit plan, 1, "BCE")
  finished = completed(plan)
  expect finished.ladders[1] == plan.ladders[1]
  expect harvest.picked(finished).size == 2
}

expect best_count(Orchard(3, [], [], [])) == 0
