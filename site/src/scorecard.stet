// The count of the harvest, the stars that it earns, and the button that starts it.
import icons { Icon }
import ./address
import ./game
import ./harvest
import ./player

live crop_size = game.plan.orchard.crop.size

// This rounds down, so that only the whole crop is 100%.
fn percent_of_crop(fruit_count: Int) -> Int { fruit_count * 100 / @crop_size }

pub view Scorecard() {
  <div class="scorecard" tabindex="-1">
    <p class="tally">
      if game.phase == :planning {
        <span><b>"{harvest.picked(game.plan).size}"</b>" of {@crop_size} in reach"</span>
      } else {
        <span><b>"{game.count}"</b>" of {@crop_size} picked"</span>
        <span class="muted">"{percent_of_crop(game.count)}% of the crop"</span>
      }
    </p>
    <Meter/>
    <div class="buttons"><Buttons/></div>
  </div>
}

view Meter() {
  <div class="gauge">
    <div class="filled" style.width="{percent_of_crop(game.count)}%"></div>
    for i, target in harvest.star_targets(game.best_possible) key i {
      <span
        class="target"
        class.won={game.count >= target}
        style.left="{percent_of_crop(target)}%"
        role="img"
        aria-label="{(i + 1).with_noun("star", "stars")} for {target} fruit"
      >
        <Icon name={icons.star}/>"{target}"
      </span>
    }
  </div>
}

view Buttons() {
  if game.phase == :finished {
    <button
      class.primary={not game.is_perfect}
      autofocus={not game.is_perfect}
      on.click={player.cancel_everything()}
    >
      "Move the ladders"
    </button>
    <button
      class.primary={game.is_perfect}
      autofocus={game.is_perfect}
      on.click={address.open_after(game.puzzle)}
    >
      "Next orchard"
    </button>
  } else {
    <button class="primary" disabled={not game.can_harvest} on.click={player.send_pickers()}>
      "Send up the pickers"
    </button>
  }
}
