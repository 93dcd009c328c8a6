// The rules, as the player reads them.
import widgets/dialog
import widgets/shortcuts
import ./keys
import ./ladder { Kind }

pub view Help(on.close) {
  <dialog.Dialog class="help" aria-label="The rules" on.close={on.close()}>
    <h2 tabindex="-1" autofocus>"How to play"</h2>
    <p>
      "An orchard ladder has three legs, and it tips if the picker leans outside the triangle of "
      "its feet. Stand your few ladders under as much fruit as you can."
    </p>
    <ol>
      <li>
        <b>"Choose three stones"</b>
        " to stand a ladder, by clicking them or dragging between them. "
        "Drag a foot to move it."
      </li>
      <li>
        <b>"Wide means low."</b>" A ladder's width is the gap between its two farthest feet, and "
        "each square is a pace. It reaches plums if that's up to {Kind.plum.spread} paces, pears up "
        "to {Kind.pear.spread}, and apples up to {Kind.apple.spread}. "
        "Fruit in reach gets a white ring, and fruit that's too high gets an arrow."
      </li>
      <li><b>"No tangles."</b>" Triangles can't overlap, touch or share a stone."</li>
      <li>
        <b>"Send up the pickers."</b>" They take each fruit whose center is inside or on their "
        "triangle, unless it hangs too high. The best harvest that's possible earns three stars."
      </li>
    </ol>
    <p>
      "To nudge a friend who's stuck, press the link button in a ladder's row and send them the link, " "which stands just that ladder in their orchard."
    </p>
    <h3>"Grades"</h3>
    <p>
      "Suppose that you never plan ahead, and stand each ladder in turn wherever it picks the most. "
      "When places tie, you're as lucky as can be. An orchard's grade says how well you'd do."
    </p>
    <ul class="grades">
      <li><b>"Gentle:"</b>" you'd earn three stars."</li>
      <li><b>"Tricky:"</b>" you'd earn two, and the third takes some planning."</li>
      <li><b>"Knotty:"</b>" you'd earn one at most."</li>
    </ul>
    <h3>"Keys"</h3>
    <p>"Type a stone's letter to choose it."</p>
    <shortcuts.Sheet commands={keys.commands}/>
    <footer><button class="primary" on.click={on.close()}>"Back to the orchard"</button></footer>
  </dialog.Dialog>
}
