// Gives a hint in two goes. The first puts two feet in hand, and the second names the third.
import ./game
import ./hints
import ./notice
import ./player

pub live can_ask = game.phase != :picking

pub fn ask() {
  if not @can_ask or notice.shown is some(:third_foot(_)) { return }
  if notice.shown is some(:hint(:stand(_, feet))) {
    notice.show(:third_foot(feet.c))
    return
  }

  player.cancel_everything()
  hint = hints.next_step(game.plan, game.best_possible)
  notice.show(:hint(hint))
  player.hold(match hint {
    :ready => :empty
    :take_down(picker) => :selected(picker)
    :stand(picker, feet) => :two_feet(picker, feet.a, feet.b)
  })
}
