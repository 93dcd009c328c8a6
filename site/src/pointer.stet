// Turns presses, drags and taps on the board into choices of spots.
import ./drawing { Position, position_of }
import ./game
import ./geometry { Point }
import ./hand { Outlook }
import ./notice
import ./player

// A press this near to a spot is meant for it. No two spots are within twice this of each other.
const snap_distance = 75.0

// `grabbed` is the spot that was chosen as the press began, if any.
data Press {
  pointer_id: Int,
  began_on_spot: Bool,
  grabbed: Point? = none,
  lifted_foot: Bool = false,
}

var press: Press? = none
pub var position: Position? = none

// Such a press is a drag, and mustn't scroll the page. board.css has the whole rule for swipes.
pub live began_on_spot = @press?.began_on_spot == true

pub live target = if @position is some(here) { spot_near(here) } else { none }

pub live outlook = if @target is some(spot) {
  player.hand.foresee(spot, game.plan)
} else {
  Outlook.unfinished
}

// Each orchard has a new board, which may never hear the end of a press that began on the old one.
task forget_press {
  restart on game.puzzle

  cancel()
}

fn spot_near(here: Position) -> Point? {
  game.plan.orchard.spots.first_where(spot => (position_of(spot) - here).length() <= snap_distance)
}

pub fn aim_at(spot: Point) { @position = position_of(spot) }

pub fn move(event: PointerEvent) {
  if @press is some(press) and press.pointer_id != event.id { return }
  @position = drawing.from_pixels(event.x, event.y, event.width)
}

// With feet in hand, nothing is chosen until the release, so a finger can slide about to preview.
pub fn down(event: PointerEvent) {
  if event.button != 0 or @press is not none or game.phase == :picking { return }
  move(event)
  if player.hand.feet().is_empty() and @target is some(spot) {
    player.choose(spot)
    @press = Press {
      pointer_id: event.id,
      began_on_spot: true,
      grabbed: spot,
      lifted_foot: player.hand.feet().size == 2,
    }
  } else {
    @press = Press { pointer_id: event.id, began_on_spot: @target is not none }
  }
}

pub fn up(event: PointerEvent) {
  ended = @press else return
  if ended.pointer_id != event.id { return }
  move(event)
  @press = none
  if ended.grabbed is none or @target != ended.grabbed { release(ended) }
  if event.touch { @position = none }
}

fn release(ended: Press) {
  if game.phase == :picking { return }
  if player.hand.feet().is_empty() {
    // If the press had to do with a spot, that was refused, or the player has let go since.
    if ended.grabbed is none and @target is none { tap_ground() }
    return
  }

  if @target is some(spot) { player.choose(spot) } else { notice.show(:refused(:soft_ground)) }

  // A foot that was dragged somewhere it can't go springs back, and the reason stays on show.
  if ended.lifted_foot { player.empty_hand() }
}

fn tap_ground() {
  here = @position else return
  owner =
    game.plan.ladders.find_where(ladder => ladder is some(standing) and here.is_in(standing.feet))
  match owner {
    some(picker) => player.select(picker)
    none if player.hand == :empty and game.phase == :planning => notice.show(:refused(:soft_ground))
    none => player.cancel_everything()
  }
}

pub fn cancel() {
  if @press?.grabbed is not none { player.cancel_everything() }
  @press = none
  @position = none
}

pub fn leave() {
  if @press is none { @position = none }
}
