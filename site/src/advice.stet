// The line under the board, which says what to do next or what went wrong.
import ./game
import ./notice
import ./picking
import ./plan { Refusal }
import ./player
import ./pointer
import ./wording

// What's under the pointer now matters more than the last mistake.
fn shown_refusal() -> Refusal? {
  match pointer.outlook {
    :stands(_) => none
    :refused(reason) if not player.hand.feet().is_empty() => reason
    else => if notice.shown is some(:refused(reason)) { reason } else { none }
  }
}

fn sentence() -> Text {
  match game.phase {
    :planning => guidance()
    :picking => word_on_copying() else "Up they go…"
    :finished => word_on_copying() else wording.verdict(game.round)
  }
}

// A link can be copied at any time, even during a harvest.
fn word_on_copying() -> Text? {
  match notice.shown {
    some(:link_copied) => "Link copied."
    some(:link_to_copy(link)) => "Copy this link: {link}"
    else => none
  }
}

fn guidance() -> Text {
  if shown_refusal() is some(reason) { return wording.refusal(reason) }
  if pointer.outlook is :stands(ladder) { return wording.stance(ladder, game.plan.orchard) }
  match notice.shown {
    some(:hint(hint)) => wording.hint(hint, game.plan.orchard)
    some(:third_foot(spot)) => "The third foot goes on {game.plan.orchard.letter_of(spot)}."
    some(:arrived(arrival, _)) => wording.arrival(arrival)
    else => word_on_copying() else wording.next_step(player.hand, game.plan)
  }
}

pub view Advice(...div) {
  <div id="advice" class="advice" class.refused={shown_refusal() is not none} ...>
    <p role="status">{sentence()}</p>
    if game.phase == :picking {
      <button class="small" on.click={picking.skip_to_end()}>"Skip"</button>
    } else if player.hand is :selected(picker) {
      <button class="small" on.click={player.take_down(picker)}>"Take it down"</button>
    } else if player.hand != :empty {
      <button class="small" on.click={player.cancel_everything()}>"Cancel"</button>
    }
  </div>
}
