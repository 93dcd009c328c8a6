// A hint is one step toward a perfect harvest, which keeps the player's own ladders where it can.
import ./geometry { Triangle }
import ./harvest
import ./plan { Picker, Plan }
import ./solver

pub type Hint = ready | take_down(Picker) | stand(Picker, Triangle)

// `best` is the most that can be picked in the plan's orchard.
pub fn next_step(plan: Plan, best: Size) -> Hint {
  claim (result == :ready) == (harvest.size_of(plan) >= best)

  // The player is told to move a ladder only if there's no perfect harvest without that.
  claim if result is :take_down(picker) {
    plan.ladders[picker] is not none and every rival: Plan {
      if rival.builds_on(plan) { harvest.size_of(rival) < best }
    }
  }

  // The ladder that's named is one of the fewest that have to move.
  claim if result is :take_down(picker) {
    any goal: Plan {
      is_nearest_perfect(goal, plan, best) and has_to_move(plan, goal, picker)
    }
  }

  // A stance that's suggested will be accepted, and is part of a perfect harvest.
  claim if result is :stand(picker, feet) {
    plan.ladders[picker] is none
      and plan.has_room(picker, feet.a, feet.b, feet.c)
      and any perfect: Plan {
        perfect.builds_on(plan)
          and perfect.ladders[picker]?.feet == feet
          and harvest.size_of(perfect) >= best
      }
  }

  if harvest.picked(plan).size >= best { return :ready }
  finished = solver.completed(plan)
  if harvest.picked(finished).size < best { return :take_down(worst_placed(plan)) }
  picker = plan.idle_picker() else panic("a plan that can be improved has a spare ladder")
  ladder = finished.ladders[picker] else panic("the first spare ladder is put up first")
  :stand(picker, ladder.feet)
}

pub spec fn is_nearest_perfect(goal: Plan, plan: Plan, best: Int) -> Bool {
  goal.orchard == plan.orchard and harvest.size_of(goal) >= best and every rival: Plan {
    if rival.orchard == plan.orchard and harvest.size_of(rival) >= best {
      move_count(plan, goal) <= move_count(plan, rival)
    }
  }
}

pub spec fn move_count(plan: Plan, goal: Plan) -> Int {
  range_list(0, plan.ladders.size).count(picker => has_to_move(plan, goal, picker))
}

pub spec fn has_to_move(plan: Plan, goal: Plan, picker: Int) -> Bool {
  plan.ladders[picker] is not none and goal.ladders[picker] != plan.ladders[picker]
}

// The picker whose ladder it would help most to move.
fn worst_placed(plan: Plan) -> Picker {
  pickers = List.filled_by(plan.ladders.size, i => i).filter(i => plan.ladders[i] is not none)
  pickers.max_by(picker => best_after_moving(plan, picker))
    else panic("an empty plan can always be made perfect")
}

fn best_after_moving(plan: Plan, picker: Picker) -> Int {
  var trial = copy plan
  trial.take_down(picker)
  harvest.picked(solver.completed(trial)).size
}
