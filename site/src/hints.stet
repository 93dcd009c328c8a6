// A hint is one step toward a perfect harvest, which keeps the player's own ladders where it can.
import ./geometry { Triangle }
import ./harvest
import ./plan { Picker, Plan }
import ./solver

pub type Hint = ready | take_down(Picker) | stand(Picker, Triangle)

// `best` is the most that can be picked in the plan's orchard.
pub fn next_step(plan: Plan, best: Size) -> Hint {
  claim (result == :ready) == (harvest.size_of(plan) >= best)

  // The player is told to move a ladder only if there's no perfect harvest without that.
  claim if result is :take_down(picker) {
    plan.ladders[picker] is not none and every rival: Plan {
      if rival.builds_on(plan) { harvest.size_of(rival) < best }
    }
  }

  // The ladder that's named is one of the fewest that have to move.
  claim if result is :take_down(picker) {
    any goal: Plan {
      is_nearest_perfect(goal, plan, best) and has_to_move(plan, goal, picker)
    }
  }

  // A stance that's suggested will be accepted, and is part of a perfect harvest.
  claim if result is :stand(picker, feet) {
    plan.ladders[picker] is none
      and plan.has_room(picker, feet.a, feet.b, feet.c)
      and any perfect: Plan {
        perfect.builds_on(plan)
          and perfect.ladders[picker]?.feet == feet
          and harvest.size_of(perfect) >= best
      }
  }

  if harvest.picked(plan).size >= best { return :ready }
  finished = solver.completed(plan)
  if harvest.picked(finished).size < best { return :take_down(misplaced(plan, best)) }
  picker = plan.idle_picker() else panic("a plan that can be improved has a spare ladder")
  ladder = finished.ladders[picker] else panic("the first spare ladder is put up first")
  :stand(picker, ladder.feet)
}

pub spec fn is_nearest_perfect(goal: Plan, plan: Plan, best: Int) -> Bool {
  goal.orchard == plan.orchard and harvest.size_of(goal) >= best and every rival: Plan {
    if rival.orchard == plan.orchard and harvest.size_of(rival) >= best {
      move_count(plan, goal) <= move_count(plan, rival)
    }
  }
}

pub spec fn move_count(plan: Plan, goal: Plan) -> Int {
  range_list(0, plan.ladders.size).count(picker => has_to_move(plan, goal, picker))
}

pub spec fn has_to_move(plan: Plan, goal: Plan, picker: Int) -> Bool {
  plan.ladders[picker] is not none and goal.ladders[picker] != plan.ladders[picker]
}

fn misplaced(plan: Plan, best: Size) -> Picker {
  claim result < plan.ladders.size
  claim any goal: Plan {
    is_nearest_perfect(goal, plan, best) and has_to_move(plan, goal, result)
  }

  goal = nearest_perfect(plan, best, plan, 0) else panic("an empty plan can always be made perfect")
  prove is_nearest_perfect(goal, plan, best)
  moves(plan, goal).first() else panic("a plan that can't be made perfect has a ladder to move")
}

// Tries both keeping and moving each ladder from this picker's on. `kept` is the plan without those
// of the earlier ladders that are to move. Returns none if the rest leave no perfect harvest.
fn nearest_perfect(plan: Plan, best: Size, kept: Plan, picker: Picker) -> Plan? {
  proved require kept.orchard == plan.orchard and picker <= plan.ladders.size
  proved require every later in picker..plan.ladders.size {
    kept.ladders[later] == plan.ladders[later]
  }

  claim if result is some(goal) {
    goal.orchard == plan.orchard and harvest.size_of(goal) >= best
  }

  claim every rival: Plan {
    if rival.orchard == plan.orchard
        and harvest.size_of(rival) >= best
        and keeps_same(kept, rival, plan, picker) {
      result is some(goal) and move_count(plan, goal) <= move_count(plan, rival)
    }
  }

  if picker == plan.ladders.size {
    goal = solver.completed(copy kept)
    return if harvest.picked(goal).size >= best { goal } else { none }
  }

  keeping = nearest_perfect(plan, best, kept, picker + 1)
  if plan.ladders[picker] is none { return keeping }
  var fewer = copy kept
  fewer.take_down(picker)
  moving = nearest_perfect(plan, best, fewer, picker + 1) else return keeping
  if keeping is some(goal) and moves(plan, goal).size <= moves(plan, moving).size {
    goal
  } else {
    moving
  }
}

// Of the plan's first `count` ladders, `kept` has just those that the rival leaves where they are.
spec fn keeps_same(kept: Plan, rival: Plan, plan: Plan, count: Int) -> Bool {
  every picker in 0..count {
    kept.ladders[picker]
      == if has_to_move(plan, rival, picker) { none } else { plan.ladders[picker] }
  }
}

fn moves(plan: Plan, goal: Plan) -> List<Int> {
  claim result.size == move_count(plan, goal)

  pickers = List.filled_by(plan.ladders.size, i => i)
  pickers.filter(i => plan.ladders[i] is not none and goal.ladders[i] != plan.ladders[i])
}
