// Prints site/src/trail_seeds.stet. It counts up from seed 1, and fills each trail in turn with
// the seeds whose orchards keep its promises. trail.tests checks them without this file's help.
import /site/src/geometry { Triangle }
import /site/src/grade { Grade }
import /site/src/ladder { Kind, Ladder }
import /site/src/orchard { Orchard }
import /site/src/solver
import /site/src/trail
import /site/src/wild

fn keeps_promises(orchard: Orchard, grade: Grade) -> Bool {
  crop = orchard.crop
  if crop.size < 24 or not Kind.all.all(kind => crop.any(fruit => fruit.kind == kind)) {
    return false
  }

  best = solver.best_count(orchard)
  best * 4 >= crop.size * 3
    and Grade.of(orchard, best) == grade
    and can_reach_each_fruit(orchard)
    and solver.best_count(Orchard(orchard.ladder_count - 1, orchard.spots, [], crop)) < best
}

fn can_reach_each_fruit(orchard: Orchard) -> Bool {
  spots = orchard.spots
  ladders = spots.flat_map(
    a => spots.flat_map(b => spots.filter_map(c => Ladder.on(try Triangle.through(a, b, c))))
  )
  orchard.crop.all(fruit => ladders.any(ladder => ladder.reaches(fruit)))
}

fn main() -> u8 {
  Console.print("// The seed of each trail orchard, as scripts/find_trail_seeds.stet found them.")
  Console.print("// Links and saved ladders depend on these, so they must never change.")
  var seed = 0
  for grade in Grade.all {
    var seeds = List<Text>()
    while seeds.size < trail.length {
      seed += 1
      if keeps_promises(wild.grow_for(trail.ladder_count(grade), seed), grade) {
        seeds.push("{seed}")
      }
    }

    rows = seeds.chunks(10).map(row => "  {row.join(", ")},\n").join("")
    Console.print("\npub const {grade.name}: [Int; {trail.length}] = [\n{rows}]")
  }

  0
}
