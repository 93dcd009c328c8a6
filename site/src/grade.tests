import random
import ./geometry { Point }
import ./ladder { Fruit, Kind }
import ./model
import ./samples { orchard_at }

fn graded(key: Str) -> (Int, Int, Grade) {
  orchard = orchard_at(key)
  best = solver.best_count(orchard)
  (solver.best_grab(orchard), best, Grade.of(orchard, best))
}

test graded {
  "wild-4"     => (22, 22, :gentle)
  "2027-01-08" => (22, 24, :tricky)
  "wild-3"     => (16, 21, :knotty)
  "wild-23"    => (19, 19, :gentle)
  "wild-1"     => (20, 25, :tricky)
  "wild-8"     => (23, 24, :tricky)
}

// In wild-23 and wild-1, a tie that's broken the wrong way gives another grade.
expect model.grabs(orchard_at("wild-23")).has(10) and model.grabs(orchard_at("wild-1")).has(16)

test "a wild orchard's best grab and grade are what the model finds" (seed: u32) {
  orchard = orchard_at("wild-{seed}")
  best = solver.best_count(orchard)
  expect model.grabs(orchard).max() == solver.best_grab(orchard)
  expect Grade.of(orchard, best).title == model.grade(orchard, best)
}

test "the best grab is the model's where stances or fruit run out before the ladders do" (
  seed: Int,
) {
  var rng = random.new(seed)
  points = rng.sample(List.filled_by(63, i => Point(i % 9, i / 9)), 24)
  crop = points[12..12 + rng.below(13)].map(at => Fruit { at, kind: Kind.all[rng.below(3)] })
  orchard = Orchard(rng.between(1, 5), points[..rng.below(12)], [], crop)
  expect model.grabs(orchard).max() == solver.best_grab(orchard)
}
