// The orchard that's open, the ladders in it, and the harvest as it plays out.
import extra/undo
import ./address
import ./geometry { Point }
import ./hand { Hand }
import ./notice
import ./plan { Picker, Plan }
import ./progress
import ./puzzle { Puzzle }
import ./round { Round }
import ./sound

const climb_time = 1100ms
const pick_time = 130ms
const landing_time = 500ms

pub var round = Round(address.wanted_puzzle())
pub live puzzle = @round.puzzle
pub live level = @puzzle.level()
pub live best_possible = @round.best_possible
pub live plan = @round.plan
pub live phase = @round.phase
pub live count = @round.count()

pub var hand = Hand.empty
pub var history = undo.History<Plan>.new(max_steps: 200)

pub live can_harvest = @phase == :planning and @plan.standing_count() > 0
pub live is_perfect = @round.is_perfect()

task sound_each_pick {
  run while @phase == :picking and @count > 0
  restart on @count

  sound.pluck(@count, @best_possible)
}

task reward_harvest {
  run while @phase == :finished

  progress.save_harvest(@round)
  sound.fanfare(@round.stars())
}

// A new round solves its orchard, so the one that's open isn't made again.
pub fn open(wanted: Puzzle) {
  if wanted != @puzzle { @round = Round(wanted) }
}

pub fn start_from(saved: Plan) {
  @round.set_plan(saved)
  @history.clear()
}

pub fn adopt(saved: Plan) {
  @history.record(@plan)
  @round.set_plan(saved)
}

pub fn send_pickers() {
  if not @can_harvest { return }
  let_go()
  play_harvest()
}

// The pickers climb, and then fill their baskets a fruit at a time.
action play_harvest() {
  skip if running

  @round.start_picking()
  await sleep(climb_time)
  while @round.pick_one() { await sleep(pick_time) }
  await sleep(landing_time)
  finish_harvest()
}

pub fn skip_to_end() {
  play_harvest.stop()
  finish_harvest()
}

// The verdict takes the place of any word about a link that was copied during the harvest.
fn finish_harvest() {
  notice.clear()
  @round.finish()
}

fn call_off_harvest() {
  play_harvest.stop()
  @round.call_off()
}

pub fn choose(spot: Point) {
  if @phase == :picking and @hand.foresee(spot, @plan) is :refused(_) { return }
  call_off_harvest()
  var next = copy @plan
  @hand = @hand.choose(spot, edit next) catch reason { return notice.show(:refused(reason)) }
  notice.clear()
  sound.knock(if next == @plan { @hand.feet().size } else { 5 })
  change_plan(next)
}

pub fn hold(held: Hand) { @hand = held }

pub fn select(picker: Picker) {
  let_go()
  @hand = :selected(picker)
}

// Drops whatever is going on, be it a half-made ladder or a harvest.
pub fn let_go() {
  call_off_harvest()
  empty_hand()
}

fn empty_hand() {
  @hand = :empty
  notice.clear()
}

// A foot that was dragged somewhere it can't go springs back, and the reason stays on show.
pub fn spring_back() { @hand = :empty }

pub fn take_down(picker: Picker) {
  var next = copy @plan
  next.take_down(picker)
  let_go()
  change_plan(next)
}

pub fn clear() {
  let_go()
  change_plan(Plan(@plan.orchard))
}

pub fn undo_change() {
  empty_hand()
  var earlier = copy @plan
  if @history.undo(edit earlier) { keep_plan(earlier) }
}

pub fn redo_change() {
  empty_hand()
  var later = copy @plan
  if @history.redo(edit later) { keep_plan(later) }
}

fn change_plan(next: Plan) {
  if next == @plan { return }
  @history.record(@plan)
  keep_plan(next)
}

fn keep_plan(next: Plan) {
  play_harvest.stop()
  @round.set_plan(next)
  progress.save_move(@round)
}
