// Why grab_from finds the best grab. Each stance that it tries picks the most, so it makes only
// grabs. Any grab's next ladder is one of those stances, so it misses none.
part of solver

// The pickers before this one have each taken the most, and the rest are still waiting.
spec fn is_grabbed_up_to(plan: Plan, picker: Int) -> Bool {
  0 <= picker <= plan.ladders.size
    and (every other in 0..plan.ladders.size { (plan.ladders[other] is none) == (other >= picker) })
    and every earlier in 0..picker { takes_the_most(plan, earlier) }
}

spec fn lists_what_is_open(plan: Plan, open: [Stance]) -> Bool {
  is_richest_first(open)
    and lists_all_that_fit(plan, open)
    and every stance in open { is_open(plan, stance) }
}

// The first `count` ladders of both plans cover the same ground.
spec fn starts_like(rival: Plan, plan: Plan, count: Int) -> Bool {
  rival.orchard == plan.orchard and every picker in 0..plan.ladders.size {
    if picker < count {
      rival.ladders[picker] is some(one)
        and plan.ladders[picker] is some(other)
        and is_same_ground(other.feet, one.feet)
    }
  }
}

// No grab that goes on from the plan with this stance picks more than `best`.
spec fn beats_grabs_with(best: Plan, plan: Plan, picker: Int, stance: Stance) -> Bool {
  every rival: Plan {
    if is_grab(rival) and starts_like(rival, plan, picker) and is_stance_of(stance, rival, picker) {
      harvest.size_of(rival) <= harvest.size_of(best)
    }
  }
}

spec fn adds(next: Plan, plan: Plan, picker: Picker, stance: Stance) -> Bool {
  picker < plan.ladders.size
    and next.differs_only_for(picker, plan)
    and plan.ladders[picker] is none
    and next.ladders[picker]?.feet == stance.feet
}

proof fn room_is_alike(rival: Plan, plan: Plan, picker: Int, feet: Triangle) {
  require is_grabbed_up_to(plan, picker) and starts_like(rival, plan, picker)
  claim is_left_for(rival, picker, feet) == fits(plan, feet)

  prove every earlier in 0..picker {
    rival.ladders[earlier] is some(one)
      and plan.ladders[earlier] is some(other)
      and are_apart(feet, one.feet) == are_apart(feet, other.feet)
  } by {
    if rival.ladders[earlier] is some(one) and plan.ladders[earlier] is some(other) {
      same_ground_tangles_alike(other.feet, one.feet, feet)
    }
  }
}

// A ladder that a rival stands later would fit the plan as it is now.
proof fn later_ladder_is_listed(rival: Plan, plan: Plan, picker: Int, open: [Stance], later: Int) {
  require is_grabbed_up_to(plan, picker) and lists_all_that_fit(plan, open)
  require starts_like(rival, plan, picker) and picker <= later < plan.ladders.size
  require basket_size(rival, later) > 0
  claim rival.ladders[later] is some(ladder) and is_listed(open, plan.orchard.crop, ladder.feet)

  if rival.ladders[later] is some(ladder) {
    prove is_left_for(rival, picker, ladder.feet)
    room_is_alike(rival, plan, picker, ladder.feet)
  }
}

proof fn grab_is_over(plan: Plan, picker: Int, open: [Stance]) {
  require is_grabbed_up_to(plan, picker) and lists_all_that_fit(plan, open)
  require picker == plan.ladders.size or open.size == 0
  claim is_grab(plan)
  claim every rival: Plan {
    if starts_like(rival, plan, picker) { harvest.size_of(rival) <= harvest.size_of(plan) }
  } by {
    rival_adds_nothing(rival, plan, picker, open)
  }
}

proof fn rival_adds_nothing(rival: Plan, plan: Plan, picker: Int, open: [Stance]) {
  require is_grabbed_up_to(plan, picker) and lists_all_that_fit(plan, open)
  require (picker == plan.ladders.size or open.size == 0) and starts_like(rival, plan, picker)
  claim harvest.size_of(rival) <= harvest.size_of(plan)

  prove every it in 0..plan.ladders.size { basket_size(rival, it) == basket_size(plan, it) } by {
    if rival.ladders[it] is some(one) and plan.ladders[it] is some(other) {
      same_ground_reaches_alike(plan.orchard.crop, other.feet, one.feet)
    } else if basket_size(rival, it) > 0 {
      later_ladder_is_listed(rival, plan, picker, open, it)
    }
  }

  reaches_add_up(rival)
  reaches_add_up(plan)
}

proof fn next_ladder_is_a_tie(rival: Plan, plan: Plan, picker: Int, open: [Stance]) {
  require is_grabbed_up_to(plan, picker) and lists_what_is_open(plan, open)
  require picker < plan.ladders.size and open.size > 0
  require takes_the_most(rival, picker) and starts_like(rival, plan, picker)
  claim any stance in open {
    stance.fruit_count == open[0].fruit_count and is_stance_of(stance, rival, picker)
  }

  room_is_alike(rival, plan, picker, open[0].feet)
  later_ladder_is_listed(rival, plan, picker, open, picker)
}

proof fn ties_cover_every_grab(
  plan: Plan,
  picker: Int,
  open: [Stance],
  ties: [Stance],
  best: Plan,
) {
  require is_grabbed_up_to(plan, picker) and lists_what_is_open(plan, open)
  require picker < plan.ladders.size and open.size > 0
  require every stance in open {
    if stance.fruit_count == open[0].fruit_count { ties.has(stance) }
  }

  require every stance in ties { beats_grabs_with(best, plan, picker, stance) }
  claim every rival: Plan {
    if is_grab(rival) and starts_like(rival, plan, picker) {
      harvest.size_of(rival) <= harvest.size_of(best)
    }
  } by {
    next_ladder_is_a_tie(rival, plan, picker, open)
  }
}

proof fn grab_goes_on(plan: Plan, picker: Picker, open: [Stance], stance: Stance, next: Plan) {
  require is_grabbed_up_to(plan, picker) and lists_what_is_open(plan, open)
  require open.has(stance) and stance.fruit_count == open[0].fruit_count
  require adds(next, plan, picker, stance)
  claim is_grabbed_up_to(next, picker + 1)

  prove every earlier in 0..picker { takes_the_most(next, earlier) } by {
    prove takes_the_most(plan, earlier)
    prove every feet: Triangle {
      is_left_for(next, earlier, feet) == is_left_for(plan, earlier, feet)
    }
  }

  prove every feet: Triangle {
    if is_left_for(next, picker, feet) { fits(plan, feet) }
  }

  prove takes_the_most(next, picker)
}

proof fn rest_is_open(
  plan: Plan,
  picker: Picker,
  open: [Stance],
  stance: Stance,
  next: Plan,
  rest: [Stance],
) {
  require lists_what_is_open(plan, open) and adds(next, plan, picker, stance)
  require rest == clear_of(stance, open)
  claim lists_what_is_open(next, rest)

  crop = plan.orchard.crop
  stays_richest_first(open, stance)
  prove every other in rest { is_open(next, other) } by {
    fits_beside(plan, picker, stance, next, other.feet)
  }

  prove every feet: Triangle {
    if fits(next, feet) and reach(crop, feet) > 0 { is_listed(rest, crop, feet) }
  } by {
    stays_listed(open, crop, stance, feet)
  }
}

proof fn fits_beside(plan: Plan, picker: Picker, stance: Stance, next: Plan, feet: Triangle) {
  require adds(next, plan, picker, stance)
  claim fits(next, feet) == (fits(plan, feet) and are_apart(stance.feet, feet))
}

proof fn stays_richest_first(open: [Stance], stance: Stance) {
  require is_richest_first(open)
  claim is_richest_first(clear_of(stance, open))
}

proof fn stays_listed(open: [Stance], crop: [Fruit], stance: Stance, feet: Triangle) {
  require is_listed(open, crop, feet) and are_apart(stance.feet, feet)
  claim is_listed(clear_of(stance, open), crop, feet)

  if open.find_where(other => stands_for(other, crop, feet)) is some(at) {
    same_ground_tangles_alike(open[at].feet, feet, stance.feet)
  }
}

proof fn rivals_go_on(plan: Plan, picker: Picker, stance: Stance, next: Plan) {
  require adds(next, plan, picker, stance)
  claim every rival: Plan {
    if starts_like(rival, plan, picker) and is_stance_of(stance, rival, picker) {
      starts_like(rival, next, picker + 1)
    }
  }
}
