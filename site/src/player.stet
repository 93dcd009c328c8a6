// The feet that the player has in hand, and what their clicks and keys do to the game.
import ./game
import ./geometry { Point }
import ./hand { Hand }
import ./moves
import ./notice
import ./picking
import ./plan { Picker, Plan }
import ./sound

pub var hand = Hand.empty

// The picker whose feet are in hand. If their ladder was standing, it's shown as lifted.
pub live lifted_picker = if @hand.feet().is_empty() { none } else { @hand.picker() }

pub fn hold(held: Hand) { @hand = held }

pub fn empty_hand() { @hand = :empty }

// That's the harvest, the feet in hand and the last notice.
pub fn cancel_everything() {
  picking.call_off()
  empty_hand()
  notice.clear()
}

pub fn choose(spot: Point) {
  if game.phase == :picking and @hand.foresee(spot, game.plan) is :refused(_) { return }
  picking.call_off()
  var next = copy game.plan
  @hand = @hand.choose(spot, edit next) catch reason { return notice.show(:refused(reason)) }
  notice.clear()

  // The knock goes up a step for each foot in hand, and to the octave when a ladder stands.
  sound.knock(if next == game.plan { @hand.feet().size } else { sound.octave })
  moves.make(next)
}

pub fn select(picker: Picker) {
  cancel_everything()
  @hand = :selected(picker)
}

pub fn take_down(picker: Picker) {
  var next = copy game.plan
  next.take_down(picker)
  cancel_everything()
  moves.make(next)
}

pub fn clear_ladders() {
  cancel_everything()
  moves.make(Plan(game.plan.orchard))
}

// With nothing to undo or redo, a harvest carries on.
pub fn undo() {
  empty_hand()
  notice.clear()
  moves.go_back()
}

pub fn redo() {
  empty_hand()
  notice.clear()
  moves.go_forward()
}

pub fn send_pickers() {
  if not game.can_harvest { return }
  cancel_everything()
  picking.play()
}
