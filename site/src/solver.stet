// Finds the best harvest, by a search of every way to stand the ladders.
import ./geometry { Triangle, are_apart }
import ./harvest
import ./orchard { Orchard }
import ./plan { Plan }

data Stance { feet: Triangle, fruit_count: Int }
data Choice { stances: List<Stance> = [], fruit_count: Int = 0 }

pub fn best_count(orchard: Orchard) -> Size { harvest.picked(completed(Plan(orchard))).size }

// Leaves the standing ladders where they are, and puts up the rest so as to pick the most.
pub fn completed(take plan: Plan) -> Plan {
  var best = Choice {}, chosen = Choice {}, finished = plan
  search(
    open_stances(finished),
    finished.ladders.size - finished.standing_count(),
    edit chosen,
    edit best,
  )
  for stance in best.stances {
    picker = finished.idle_picker() else panic("the search used too many ladders")
    finished.stand(picker, stance.feet.a, stance.feet.b, stance.feet.c) catch _ {
      panic("the search broke a rule")
    }
  }

  finished
}

// Every place where one more ladder would pick something, with the richest first.
fn open_stances(plan: Plan) -> List<Stance> {
  picker = plan.idle_picker() else return []
  spots = plan.orchard.spots
  var stances = List<Stance>()
  for c in 0..spots.size {
    for b in 0..c {
      for a in 0..b {
        ladder = plan.try_stance(picker, spots[a], spots[b], spots[c]) catch _ { continue }
        fruit_count = plan.orchard.crop.count(fruit => ladder.reaches(fruit))
        if fruit_count > 0 { stances.push(Stance { feet: ladder.feet, fruit_count }) }
      }
    }
  }

  stances.sorted_by(stance => -stance.fruit_count)
}

// Ladders that are apart share no fruit, so their counts can be added. The open stances are in
// order, so once `spare` ladders as rich as this one couldn't beat the best, no later ones can.
fn search(open: [Stance], spare: Int, edit chosen: Choice, edit best: Choice) {
  if chosen.fruit_count > best.fruit_count { best = copy chosen }
  for i, stance in open {
    if chosen.fruit_count + spare * stance.fruit_count <= best.fruit_count { return }
    chosen.stances.push(stance)
    chosen.fruit_count += stance.fruit_count
    rest = open[i + 1..].filter(other => are_apart(stance.feet, other.feet))
    search(rest, spare - 1, edit chosen, edit best)
    chosen.fruit_count -= stance.fruit_count
    _ = chosen.stances.pop()
  }
}
