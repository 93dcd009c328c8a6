// Keeps the game in step with the address and with the saves. A friend's link goes through all of
// this file, from the top:
//
// 1. follow_address opens its orchard, with the ladders that the player had left there.
// 2. save_link saves it, and says what should come of it. Nothing stands yet.
// 3. follow_saves sees the saved ladders change, and stands the new one, here and in other tabs.
import ./address
import ./game
import ./moves
import ./notice
import ./nudge
import ./player
import ./progress

// The player's own ladders, joined by those of the links that have been opened since.
live saved = progress.ladders_in(game.puzzle, game.plan.orchard)

task follow_address {
  run while progress.is_loaded
  restart on address.named_puzzle

  game.open(address.wanted_puzzle())
  moves.start_from(@saved.plan)
  player.cancel_everything()
  if address.named_puzzle is none {
    address.reset_to(game.puzzle)
  } else if address.sent_letters() is some(letters) {
    save_link(letters)
    address.reset_to(game.puzzle)
  }
}

fn save_link(letters: Str) {
  var trial = copy game.plan
  arrival = nudge.receive(edit trial, letters)

  // Even a ladder that's refused is saved, since another tab may be making room for it.
  save_id = if arrival == :unreadable {
    none
  } else {
    some(progress.save_link(game.puzzle, letters))
  }

  notice.show(:arrived(arrival, save_id))
}

// The saved ladders differ from those on the board after a link, whichever tab opened it, and after
// another tab's move. The board has to follow, or this tab's next move would erase the change.
task follow_saves {
  run while progress.is_loaded
  restart on @saved.plan

  if @saved.plan == game.plan { return }
  told = copy notice.shown
  player.cancel_everything()
  moves.adopt(@saved.plan)

  // A save that crossed with this tab's link may have given its ladder to another picker, or left
  // it no room, so the player is told what really came of it.
  if told is some(:arrived(_, some(id))) and @saved.arrivals.get(id) is some(arrival) {
    notice.show(:arrived(arrival, id))
  }
}
