// Beside the board: the pickers, the buttons and a key to the heights.
import icons { Icon }
import ./address
import ./copier { Copier }
import ./crew { PickerIcon }
import ./fruit_picture { FruitIcon }
import ./game
import ./harvest
import ./hinting
import ./ladder { Kind, Ladder }
import ./moves
import ./notice
import ./nudge
import ./plan { Picker }
import ./player
import ./pointer
import ./scorecard { Scorecard }
import ./wording

pub view Panel(...aside) {
  <aside ...>
    <Scorecard/>
    <Tools/>
    <ul class="crew" aria-label="Pickers" tabindex="-1">
      for picker, ladder in game.plan.ladders key picker {
        <CrewRow picker={picker} standing={ladder}/>
      }
    </ul>
    <HeightKey/>
  </aside>
}

view Tools() {
  <div class="tools">
    <button class="ghost small" disabled={not moves.history.can_undo()} on.click={player.undo()}>
      <Icon name={icons.undo_2}/>"Undo"
    </button>
    <button class="ghost small" disabled={not moves.history.can_redo()} on.click={player.redo()}>
      <Icon name={icons.redo_2}/>"Redo"
    </button>
    <button
      class="ghost small"
      disabled={game.plan.standing_count() == 0}
      on.click={player.clear_ladders()}
    >
      <Icon name={icons.eraser}/>"Clear"
    </button>
    <button class="ghost small" disabled={not hinting.can_ask} on.click={hinting.ask()}>
      <Icon name={icons.lightbulb}/>"Hint"
    </button>
  </div>
}

view CrewRow(picker: Picker, standing: Ladder?) {
  <li class.idle={standing is none}>
    <PickerIcon picker={picker}/>
    <strong>{crew.name(picker)}</strong>
    <small>{standing.map(wording.size) else "Waiting with a ladder"}</small>
    if standing is some(ladder) {
      <span class="count"><b>"{harvest.basket(game.plan, picker).size}"</b>" fruit"</span>
      <button
        class="ghost icon small"
        aria-label="Copy a link to {crew.name(picker)}'s ladder"
        on.click={await copy_link(ladder)}
      >
        <Icon name={icons.link}/>
      </button>
      <button
        class="ghost icon small"
        aria-label="Take down {crew.name(picker)}'s ladder"
        on.click={player.take_down(picker)}
      >
        <Icon name={icons.x}/>
      </button>
    }
  </li>
}

// The answer is in the line of advice. A mouse that's resting on a spot would hide it behind a
// preview, and a small phone may have scrolled past it.
fn copy_link(ladder: Ladder) {
  pointer.leave()
  link = address.link_to(game.puzzle, nudge.write(game.plan.orchard, ladder))
  is_copied = await Copier.write(link) is :copied
  notice.show(if is_copied { :link_copied } else { :link_to_copy(link) })
  Window.scroll_into_view("advice")
}

view HeightKey() {
  <section>
    <h3>"The wider the stance, the lower the ladder"</h3>
    <ul class="heights">
      for kind in Kind.all {
        <li>
          <SideView kind={kind}/>
          <strong>"{kind.plural}, {kind.meters} m"</strong>
          <small>"up to {kind.spread} paces"</small>
        </li>
      }
    </ul>
  </section>
}

// The widest ladder that reaches this kind of fruit, seen from the side.
view SideView(kind: Kind) {
  half = kind.spread * 4
  top = kind.meters * 12

  <FruitIcon kind={kind}/>
  <svg class="side-view reaches-{kind.name}" viewBox="-48 -2 96 {top + 6}" aria-hidden="true">
    <path d="M{-half} {top} 0 0 {half} {top}M0 0 {half / 4} {top}"/>
    for rung in 2..=4 {
      <path d="M{-half * rung / 5} {top * rung / 5}H{half * rung / 20}"/>
    }
    <path class="ground" d="M{-half} {top}H{half}"/>
  </svg>
}
