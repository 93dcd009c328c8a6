// The orchard that's open, and the ladders in it.
import router
import extra/undo
import ./geometry { Point }
import ./hand { Hand }
import ./plan { Picker, Plan, Refusal }
import ./puzzle { Puzzle }

live addressed = Puzzle.from_key(router.query("orchard") else "")

pub var puzzle = @addressed else Puzzle.numbered(1)
pub live level = @puzzle.level()

pub var plan = Plan(@level.orchard)
pub var hand = Hand.empty
pub var refusal: Refusal? = none
pub var history = undo.History<Plan>.new(max_steps: 200)

task follow_address {
  restart on @addressed

  @puzzle = @addressed else Puzzle.numbered(1)
  @plan = Plan(@level.orchard)
  @history.clear()
  let_go()
  if @addressed is none { router.replace(@puzzle.address()) }
}

pub fn choose(spot: Point) {
  var next = copy @plan
  @hand = @hand.choose(spot, edit next) catch reason { return refuse(reason) }
  @refusal = none
  change_plan(next)
}

pub fn refuse(reason: Refusal) { @refusal = reason }

pub fn select(picker: Picker) {
  let_go()
  @hand = :selected(picker)
}

pub fn let_go() {
  @hand = :empty
  @refusal = none
}

// A foot that was dragged somewhere it can't go springs back, and the reason stays on show.
pub fn spring_back() { @hand = :empty }

pub fn take_down(picker: Picker) {
  var next = copy @plan
  next.take_down(picker)
  let_go()
  change_plan(next)
}

pub fn clear() {
  let_go()
  change_plan(Plan(@level.orchard))
}

pub fn undo_change() {
  let_go()
  @history.undo(edit @plan)
}

pub fn redo_change() {
  let_go()
  @history.redo(edit @plan)
}

fn change_plan(next: Plan) {
  if next == @plan { return }
  @history.record(@plan)
  @plan = next
}
