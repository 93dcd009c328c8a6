// The orchard that's open, and the ladders in it.
import router
import extra/undo
import ./geometry { Point }
import ./hand { Hand }
import ./harvest
import ./hints { Hint }
import ./notation
import ./picking
import ./plan { Picker, Plan, Refusal }
import ./progress
import ./puzzle { LevelNumber, Puzzle }
import ./solver
import ./sound

// What the player was last told. A hint names a ladder's third foot only if it's asked for again.
pub type Notice = refused(Refusal) | hint(Hint) | third_foot(Point)

live addressed = Puzzle.from_key(router.query("orchard") else "")

pub var puzzle = wanted_puzzle()
pub live level = @puzzle.level()
pub live best_possible = solver.best_count(@level.orchard)

pub var plan = saved_plan()
pub var hand = Hand.empty
pub var notice: Notice? = none
pub var history = undo.History<Plan>.new(max_steps: 200)

pub live can_harvest = picking.phase == :planning and @plan.standing_count() > 0
pub live is_perfect = picking.phase == :finished and picking.gathered.size >= @best_possible

fn wanted_puzzle() -> Puzzle {
  @addressed else (progress.first_without_star() else Puzzle.numbered(1))
}

fn saved_plan() -> Plan {
  notation.restore(@level.orchard, progress.record_of(@puzzle).ladders)
}

fn save_plan() { progress.save_ladders(@puzzle, notation.write(@plan)) }

task sound_each_pick {
  run while picking.phase == :picking and not picking.gathered.is_empty()
  restart on picking.gathered.size

  sound.pluck(picking.gathered.size, @best_possible)
}

task reward_harvest {
  run while picking.phase == :finished

  count = picking.gathered.size
  stars = harvest.stars(count, @best_possible)
  progress.save_harvest(@puzzle, count, stars)
  sound.fanfare(stars)
}

task follow_address {
  restart on @addressed

  @puzzle = wanted_puzzle()
  @plan = saved_plan()
  @history.clear()
  let_go()
  if @addressed is none { router.replace(@puzzle.address()) }
}

// After the season's last orchard, there's always another wild one.
pub fn open_next() {
  if @puzzle is :numbered(number) and LevelNumber.of(number + 1) is some(next) {
    router.push(Puzzle.numbered(next).address())
  } else {
    open_wild()
  }
}

pub fn open_wild() {
  router.push(Puzzle.wild(u32(Random.below(1_000_000))).address())
}

pub fn send_pickers() {
  if not @can_harvest { return }
  let_go()
  picking.start(@plan)
}

pub fn choose(spot: Point) {
  picking.reset()
  var next = copy @plan
  @hand = @hand.choose(spot, edit next) catch reason { return refuse(reason) }
  @notice = none
  sound.knock(if next == @plan { @hand.feet().size } else { 5 })
  change_plan(next)
}

pub fn refuse(reason: Refusal) { @notice = :refused(reason) }

pub fn ask_for_hint() {
  if @notice is some(:third_foot(_)) { return }
  if @notice is some(:hint(:stand(_, feet))) {
    @notice = :third_foot(feet.c)
    return
  }

  let_go()
  hint = hints.next_step(@plan, @best_possible)
  @notice = :hint(hint)
  @hand = match hint {
    :ready => :empty
    :take_down(picker) => :selected(picker)
    :stand(picker, feet) => :two_feet(picker, feet.a, feet.b)
  }
}

pub fn select(picker: Picker) {
  let_go()
  @hand = :selected(picker)
}

// Drops whatever is going on, be it a half-made ladder or a harvest.
pub fn let_go() {
  picking.reset()
  @hand = :empty
  @notice = none
}

// A foot that was dragged somewhere it can't go springs back, and the reason stays on show.
pub fn spring_back() { @hand = :empty }

pub fn take_down(picker: Picker) {
  var next = copy @plan
  next.take_down(picker)
  let_go()
  change_plan(next)
}

pub fn clear() {
  let_go()
  change_plan(Plan(@level.orchard))
}

pub fn undo_change() {
  let_go()
  if @history.undo(edit @plan) { save_plan() }
}

pub fn redo_change() {
  let_go()
  if @history.redo(edit @plan) { save_plan() }
}

fn change_plan(next: Plan) {
  if next == @plan { return }
  @history.record(@plan)
  @plan = next
  save_plan()
}
