// Every change to the ladders comes through here, so that it can be undone.
import extra/undo
import ./game
import ./picking
import ./plan { Plan }
import ./progress

pub var history = undo.History<Plan>.new(max_steps: 200)

// The ladders that an orchard opens with can't be undone.
pub fn start_from(saved: Plan) {
  @history.clear()
  stand(saved)
}

// A link's move, or another tab's, has been saved already.
pub fn adopt(saved: Plan) {
  @history.record(game.plan)
  stand(saved)
}

pub fn make(next: Plan) {
  if next == game.plan { return }
  @history.record(game.plan)
  stand_and_save(next)
}

pub fn go_back() {
  var previous = copy game.plan
  if @history.undo(edit previous) { stand_and_save(previous) }
}

pub fn go_forward() {
  var next = copy game.plan
  if @history.redo(edit next) { stand_and_save(next) }
}

fn stand_and_save(next: Plan) {
  stand(next)
  progress.save_move(game.round)
}

fn stand(next: Plan) {
  picking.call_off()
  game.set_plan(next)
}
