// The harvest as it plays out: the pickers climb, and then fill their baskets a fruit at a time.
import ./harvest
import ./ladder { Fruit }
import ./plan { Plan }

const climb_time = 1100ms
const pick_time = 130ms
const landing_time = 500ms

pub type Phase = planning | picking | finished

pub var phase = Phase.planning
var to_pick = List<Fruit>()
pub var gathered = List<Fruit>()

pub action start(plan: Plan) {
  skip if running

  @phase = :picking
  @to_pick = harvest.picking_order(plan)
  @gathered = []
  await sleep(climb_time)
  while @to_pick.get(@gathered.size) is some(fruit) {
    @gathered.push(fruit)
    await sleep(pick_time)
  }

  await sleep(landing_time)
  finish()
}

pub fn skip_to_end() {
  start.stop()
  finish()
}

fn finish() {
  @gathered = @to_pick
  @phase = :finished
}

// Puts the fruit back on the trees, so that the ladders can be moved.
pub fn reset() {
  start.stop()
  @phase = :planning
  @gathered = []
}
