// Finds the best grab. A grab stands the ladders one at a time, each where it picks the most.
part of solver

// Some grab picks this many, and no grab picks more.
pub spec fn is_best_grab(orchard: Orchard, count: Int) -> Bool {
  (any plan: Plan {
    plan.orchard == orchard and is_grab(plan) and harvest.size_of(plan) == count
  })
    and every plan: Plan {
      if plan.orchard == orchard and is_grab(plan) { harvest.size_of(plan) <= count }
    }
}

// The ladders are all alike, so the pickers can go in order. Once no stance picks anything, it
// makes no difference whether the rest stand theirs.
pub spec fn is_grab(plan: Plan) -> Bool {
  every picker in 0..plan.ladders.size { takes_the_most(plan, picker) }
}

spec fn takes_the_most(plan: Plan, picker: Int) -> Bool {
  every feet: Triangle {
    if is_left_for(plan, picker, feet) {
      reach(plan.orchard.crop, feet) <= basket_size(plan, picker)
    }
  }
}

// The pickers who went before this one left room for a ladder on these feet.
spec fn is_left_for(plan: Plan, picker: Int, feet: Triangle) -> Bool {
  is_on_firm_ground(feet, plan.orchard)
    and Ladder.on(feet) is not none
    and every earlier in 0..plan.ladders.size {
      if earlier < picker and plan.ladders[earlier] is some(other) { are_apart(feet, other.feet) }
    }
}

pub fn best_grab(orchard: Orchard) -> Size {
  claim is_best_grab(orchard, result)

  empty = Plan(orchard)
  harvest.picked(grab_from(empty, 0, open_stances(empty))).size
}

// Gives this picker each of the stances that tie for the most, and keeps the grab that ends best.
fn grab_from(plan: Plan, picker: Picker, open: [Stance]) -> Plan {
  if picker == plan.ladders.size or open.is_empty() { return plan }
  var best = grab_with(plan, picker, open, open[0])
  for stance in open[1..] {
    if stance.fruit_count < open[0].fruit_count { break }
    other = grab_with(plan, picker, open, stance)
    if harvest.picked(other).size > harvest.picked(best).size { best = other }
  }

  best
}

fn grab_with(plan: Plan, picker: Picker, open: [Stance], stance: Stance) -> Plan {
  var next = copy plan
  next.stand(picker, stance.feet.a, stance.feet.b, stance.feet.c) catch _ {
    panic("a grab broke a rule")
  }

  grab_from(next, picker + 1, open.filter(other => are_apart(stance.feet, other.feet)))
}
