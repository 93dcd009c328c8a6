// Finds the best harvest, by a search of every way to stand the ladders.
import ./geometry { Triangle, are_apart }
import ./harvest
import ./ladder { Fruit, Ladder }
import ./orchard { Orchard, Spots }
import ./plan { Picker, Plan, is_on_firm_ground }

part solver_proofs
part grab
part grab_proofs

// The positions of three spots in an orchard's list.
type Triple = (Int, Int, Int)

data Stance { feet: Triangle, fruit_count: Int }

type Choice { stances: List<Stance> = [], fruit_count: Int = 0 }
  claim @fruit_count == @stances.sum(stance => stance.fruit_count)
  claim every later in 0..@stances.size {
    every earlier in 0..later { are_apart(@stances[earlier].feet, @stances[later].feet) }
  }

// Some way of standing the ladders picks this many, and no way picks more.
pub spec fn is_best_count(orchard: Orchard, count: Int) -> Bool {
  (any plan: Plan { plan.orchard == orchard and harvest.size_of(plan) == count })
    and every plan: Plan {
      if plan.orchard == orchard { harvest.size_of(plan) <= count }
    }
}

pub fn best_count(orchard: Orchard) -> Size {
  claim is_best_count(orchard, result)

  harvest.picked(completed(Plan(orchard))).size
}

// Leaves the standing ladders where they are, and puts up the rest so as to pick the most.
pub fn completed(take plan: Plan) -> Plan {
  claim result.builds_on(plan)
  claim every rival: Plan {
    if rival.builds_on(plan) { harvest.size_of(rival) <= harvest.size_of(result) }
  }

  open = open_stances(plan)
  spare = plan.ladders.size - plan.standing_count()
  var best = Choice {}, chosen = Choice {}
  search(open, spare, edit chosen, edit best)
  prove every rival: Plan {
    if rival.builds_on(plan) {
      harvest.size_of(rival) <= harvest.size_of(plan) + best.fruit_count
    }
  } by {
    no_rival_adds_more(plan, open, rival)
  }

  put_up(plan, best)
}

fn put_up(take plan: Plan, choice: Choice) -> Plan {
  proved require every stance in choice.stances { is_open(plan, stance) }
  proved require plan.standing_count() + choice.stances.size <= plan.ladders.size
  claim result.builds_on(plan)
  claim harvest.size_of(result) == harvest.size_of(plan) + choice.fruit_count
  claim never panics

  spec start = plan
  var finished = plan
  for done, stance in choice.stances {
    invariant finished.builds_on(start)
      and finished.standing_count() == start.standing_count() + done
    invariant harvest.size_of(finished)
      == harvest.size_of(start) + choice.stances[..done].sum(it => it.fruit_count)
    invariant every later in done..choice.stances.size {
      fits(finished, choice.stances[later].feet)
    }

    spec before = finished
    picker = finished.idle_picker() else panic("the search used too many ladders")
    finished.stand(picker, stance.feet.a, stance.feet.b, stance.feet.c) catch _ {
      panic("the search broke a rule")
    }

    proof one_more_ladder(before, finished, picker)
  }

  finished
}

// Every place where one more ladder would pick something, with the richest first.
fn open_stances(plan: Plan) -> List<Stance> {
  claim every stance in result { is_open(plan, stance) }
  claim if plan.idle_picker() is not none { lists_all_that_fit(plan, result) }
  claim is_richest_first(result)

  picker = plan.idle_picker() else return []
  tried = triples(plan.orchard.spots.size)
  stances = tried.filter_map(numbers => stance_on(plan, picker, numbers))
  proof triples_list_all_that_fit(plan, picker, tried, stances)
  stances.sorted_by(stance => -stance.fruit_count)
}

// Every way to choose three of the numbers below `count`.
fn triples(count: Size) -> List<Triple> {
  claim has_triples_below(result, count)

  var found = List<Triple>()
  for c in 0..count {
    invariant has_triples_below(found, c)  // Each pass adds those whose highest number is c.

    for b in 0..c {
      invariant has_triples_below(found, c) and has_pairs_below(found, b, c)

      for a in 0..b {
        invariant every earlier in 0..a { found.has((earlier, b, c)) }

        found.push((a, b, c))
      }
    }
  }

  found
}

fn stance_on(plan: Plan, picker: Picker, numbers: Triple) -> Stance? {
  claim if result is some(stance) and plan.idle_picker() == picker { is_open(plan, stance) }

  spots = plan.orchard.spots
  (a, b, c) = (try spots.get(numbers.0), try spots.get(numbers.1), try spots.get(numbers.2))
  ladder = plan.try_stance(picker, a, b, c) catch _ { return none }
  fruit_count = plan.orchard.crop.count(fruit => ladder.reaches(fruit))
  if fruit_count > 0 { Stance { feet: ladder.feet, fruit_count } } else { none }
}

// Ladders that are apart share no fruit, so their counts can be added. The open stances are in
// order, so once `spare` ladders as rich as this one couldn't beat the best, no later ones can.
fn search(open: [Stance], spare: Int, edit chosen: Choice, edit best: Choice) {
  proved require spare >= 0 and is_richest_first(open)
  proved require every stance in open {
    stance.fruit_count > 0 and every other in chosen.stances { are_apart(other.feet, stance.feet) }
  }

  claim chosen == old chosen
  claim best.fruit_count >= max(old best.fruit_count, chosen.fruit_count + most(open, spare))
  claim best == old best or is_drawn_from(best, chosen, open, spare)

  if chosen.fruit_count > best.fruit_count { best = copy chosen }
  for i, stance in open {
    invariant chosen == old chosen
      and best.fruit_count >= max(old best.fruit_count, chosen.fruit_count)
    invariant most(open, spare)
      <= max(best.fruit_count - chosen.fruit_count, most(open[i..], spare))
    invariant best == old best or is_drawn_from(best, chosen, open, spare)

    proof most_is_bounded(open[i..], spare, stance.fruit_count)
    if chosen.fruit_count + spare * stance.fruit_count <= best.fruit_count { return }
    chosen.stances.push(stance)
    chosen.fruit_count += stance.fruit_count
    rest = open[i + 1..].filter(other => are_apart(stance.feet, other.feet))
    proof most_from(open, i, spare)
    search(rest, spare - 1, edit chosen, edit best)
    chosen.fruit_count -= stance.fruit_count
    _ = chosen.stances.pop()
  }
}
