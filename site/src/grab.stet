// Finds the best grab. A grab stands the ladders one at a time, each where it picks the most.
part of solver

// Some grab picks this many, and no grab picks more.
pub spec fn is_best_grab(orchard: Orchard, count: Int) -> Bool {
  (any plan: Plan {
    plan.orchard == orchard and is_grab(plan) and harvest.size_of(plan) == count
  })
    and every plan: Plan {
      if plan.orchard == orchard and is_grab(plan) { harvest.size_of(plan) <= count }
    }
}

// The ladders are all alike, so the pickers can go in order. Once no stance picks anything, it
// makes no difference whether the rest stand theirs.
pub spec fn is_grab(plan: Plan) -> Bool {
  every picker in 0..plan.ladders.size { takes_the_most(plan, picker) }
}

spec fn takes_the_most(plan: Plan, picker: Int) -> Bool {
  every feet: Triangle {
    if is_left_for(plan, picker, feet) {
      reach(plan.orchard.crop, feet) <= basket_size(plan, picker)
    }
  }
}

// The pickers who went before this one left room for a ladder on these feet.
spec fn is_left_for(plan: Plan, picker: Int, feet: Triangle) -> Bool {
  is_on_firm_ground(feet, plan.orchard)
    and Ladder.on(feet) is not none
    and every earlier in 0..plan.ladders.size {
      if earlier < picker and plan.ladders[earlier] is some(other) { are_apart(feet, other.feet) }
    }
}

pub fn best_grab(orchard: Orchard) -> Size {
  claim is_best_grab(orchard, result)

  empty = Plan(orchard)
  harvest.picked(grab_from(empty, 0, open_stances(empty))).size
}

// Gives this picker each of the stances that tie for the most, and keeps the grab that ends best.
fn grab_from(plan: Plan, picker: Picker, open: [Stance]) -> Plan {
  proved require is_grabbed_up_to(plan, picker) and lists_what_is_open(plan, open)
  claim result.orchard == plan.orchard and is_grab(result)
  claim every rival: Plan {
    if is_grab(rival) and starts_like(rival, plan, picker) {
      harvest.size_of(rival) <= harvest.size_of(result)
    }
  }

  if picker == plan.ladders.size or open.is_empty() {
    proof grab_is_over(plan, picker, open)
    return plan
  }

  ties = open.filter(stance => stance.fruit_count == open[0].fruit_count)
  var best = grab_with(plan, picker, open, ties[0])
  for i in 1..ties.size {
    // The best so far is as good as any grab that goes on with a tie that's been tried.
    invariant every done in 0..i { beats_grabs_with(best, plan, picker, ties[done]) }

    other = grab_with(plan, picker, open, ties[i])
    if harvest.picked(other).size > harvest.picked(best).size { best = other }
  }

  proof ties_cover_every_grab(plan, picker, open, ties, best)
  best
}

fn grab_with(plan: Plan, picker: Picker, open: [Stance], stance: Stance) -> Plan {
  proved require is_grabbed_up_to(plan, picker) and lists_what_is_open(plan, open)
  proved require picker < plan.ladders.size
  proved require open.has(stance) and stance.fruit_count == open[0].fruit_count
  claim result.orchard == plan.orchard and is_grab(result)
  claim beats_grabs_with(result, plan, picker, stance)

  var next = copy plan
  next.stand(picker, stance.feet.a, stance.feet.b, stance.feet.c) catch _ {
    panic("a grab broke a rule")
  }

  rest = open.filter(other => are_apart(stance.feet, other.feet))
  proof grab_goes_on(plan, picker, open, stance, next)
  proof rest_is_open(plan, picker, open, stance, next, rest)
  proof rivals_go_on(plan, picker, stance, next)
  grab_from(next, picker + 1, rest)
}
