// The orchard that's open, the ladders in it, and the harvest as it plays out.
import browser
import router
import extra/undo
import ./copier { Copier }
import ./geometry { Point }
import ./hand { Hand }
import ./hints { Hint }
import ./ladder { Ladder }
import ./nudge { Arrival }
import ./plan { Picker, Plan, Refusal }
import ./progress
import ./puzzle { Puzzle }
import ./round { Round }
import ./sound

const climb_time = 1100ms
const pick_time = 130ms
const landing_time = 500ms

// What the player was last told. A hint names a ladder's third foot only if it's asked for again.
// A link has a save unless it couldn't be read.
pub type Notice =
  | refused(Refusal)
  | hint(Hint)
  | third_foot(Point)
  | arrived(arrival: Arrival, save_id: Text?)
  | link_copied
  | link_to_copy(Text)

live addressed = Puzzle.from_key(router.query("orchard") else "")

pub var round = Round(wanted_puzzle())
pub live puzzle = @round.puzzle
pub live level = @puzzle.level()
pub live best_possible = @round.best_possible
pub live plan = @round.plan
pub live phase = @round.phase
pub live count = @round.count()

live saved = progress.ladders_in(@puzzle, @plan.orchard)

pub var hand = Hand.empty
pub var notice: Notice? = none
pub var history = undo.History<Plan>.new(max_steps: 200)

pub live can_harvest = @phase == :planning and @plan.standing_count() > 0
pub live can_hint = @phase != :picking
pub live is_perfect = @round.is_perfect()

fn wanted_puzzle() -> Puzzle {
  @addressed else (progress.first_without_star() else Puzzle.numbered(1))
}

task sound_each_pick {
  run while @phase == :picking and @count > 0
  restart on @count

  sound.pluck(@count, @best_possible)
}

task reward_harvest {
  run while @phase == :finished

  progress.save_harvest(@round)
  sound.fanfare(@round.stars())
}

task follow_address {
  run while progress.is_loaded
  restart on @addressed

  // A new round solves its orchard, so the one that the page began with isn't made again.
  if wanted_puzzle() != @puzzle { @round = Round(wanted_puzzle()) }
  @round.set_plan(@saved.plan)
  @history.clear()
  let_go()
  if @addressed is none {
    router.replace(@puzzle.address())
  } else if router.query("ladder") is some(letters) {
    receive_ladder(letters)
    router.replace(@puzzle.address())
  }
}

// Another tab's move is made here too, or the next save from this one would erase it.
task follow_saved_ladders {
  run while progress.is_loaded
  restart on @saved.plan

  if @saved.plan == @plan { return }
  news = link_news()
  let_go()
  @notice = news
  @history.record(@plan)
  @round.set_plan(@saved.plan)
}

// A save that crossed with this tab's link may have given its ladder to another picker, or left it
// no room, so the player is told again.
fn link_news() -> Notice? {
  some(:arrived(_, some(id))) = @notice else return none
  :arrived(try @saved.arrivals.get(id), id)
}

// After the last trail, there's always another wild one.
pub fn open_next() {
  if @puzzle.next() is some(next) { router.push(next.address()) } else { open_wild() }
}

pub fn open_wild() {
  router.push(Puzzle.wild(u32(Random.below(1_000_000))).address())
}

pub fn send_pickers() {
  if not @can_harvest { return }
  let_go()
  play_harvest()
}

// The pickers climb, and then fill their baskets a fruit at a time.
action play_harvest() {
  skip if running

  @round.start_picking()
  await sleep(climb_time)
  while @round.pick_one() { await sleep(pick_time) }
  await sleep(landing_time)
  finish_harvest()
}

pub fn skip_to_end() {
  play_harvest.stop()
  finish_harvest()
}

// The verdict takes the place of any word about a link that was copied during the harvest.
fn finish_harvest() {
  @notice = none
  @round.finish()
}

fn call_off_harvest() {
  play_harvest.stop()
  @round.call_off()
}

pub fn choose(spot: Point) {
  if @phase == :picking and @hand.foresee(spot, @plan) is :refused(_) { return }
  call_off_harvest()
  var next = copy @plan
  @hand = @hand.choose(spot, edit next) catch reason { return refuse(reason) }
  @notice = none
  sound.knock(if next == @plan { @hand.feet().size } else { 5 })
  change_plan(next)
}

pub fn refuse(reason: Refusal) { @notice = :refused(reason) }

pub fn ask_for_hint() {
  if not @can_hint or @notice is some(:third_foot(_)) { return }
  if @notice is some(:hint(:stand(_, feet))) {
    @notice = :third_foot(feet.c)
    return
  }

  let_go()
  hint = hints.next_step(@plan, @best_possible)
  @notice = :hint(hint)
  @hand = match hint {
    :ready => :empty
    :take_down(picker) => :selected(picker)
    :stand(picker, feet) => :two_feet(picker, feet.a, feet.b)
  }
}

pub fn select(picker: Picker) {
  let_go()
  @hand = :selected(picker)
}

// Drops whatever is going on, be it a half-made ladder or a harvest.
pub fn let_go() {
  call_off_harvest()
  empty_hand()
}

fn empty_hand() {
  @hand = :empty
  @notice = none
}

// A foot that was dragged somewhere it can't go springs back, and the reason stays on show.
pub fn spring_back() { @hand = :empty }

pub fn take_down(picker: Picker) {
  var next = copy @plan
  next.take_down(picker)
  let_go()
  change_plan(next)
}

pub fn copy_link(ladder: Ladder) {
  page = "{window.origin}{window.location.pathname}"
  link = "{page}{@puzzle.address()}&ladder={nudge.write(@plan.orchard, ladder)}"
  @notice = if await Copier.write(link) is :copied { :link_copied } else { :link_to_copy(link) }
}

// This only saves the link. follow_saved_ladders then stands its ladder, here as in other tabs.
fn receive_ladder(letters: Str) {
  var trial = copy @plan
  arrival = nudge.receive(edit trial, letters)

  // Even a ladder that's refused is saved, since another tab may be making room for it.
  save_id = if arrival == :unreadable { none } else { some(progress.save_link(@puzzle, letters)) }
  @notice = :arrived(arrival, save_id)
}

pub fn clear() {
  let_go()
  change_plan(Plan(@plan.orchard))
}

pub fn undo_change() {
  empty_hand()
  var earlier = copy @plan
  if @history.undo(edit earlier) { keep_plan(earlier) }
}

pub fn redo_change() {
  empty_hand()
  var later = copy @plan
  if @history.redo(edit later) { keep_plan(later) }
}

fn change_plan(next: Plan) {
  if next == @plan { return }
  @history.record(@plan)
  keep_plan(next)
}

fn keep_plan(next: Plan) {
  play_harvest.stop()
  @round.set_plan(next)
  progress.save_move(@round)
}
