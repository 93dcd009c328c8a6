// The orchard as the player sees it from above.
import ./crop_picture { Blossom, HangingFruit, Pickers }
import ./drawing { move_to, position_of, scatter, seed_of }
import ./game
import ./geometry { Point }
import ./ladder_picture { LadderPicture }
import ./player
import ./pointer
import ./scenery { Scenery }

live held_feet = player.hand.feet()

pub view Board(...svg) {
  live orchard = game.plan.orchard

  <svg
    class="board"
    class.over-spot={pointer.target is not none}
    class.harvesting={game.phase != :planning}
    viewBox={drawing.view_box}
    role="group"
    aria-label="The orchard"
    on.pointerdown={pointer.down(event)}
    on.pointermove={pointer.move(event)}
    on.pointerup={pointer.up(event)}
    on.pointercancel={pointer.cancel()}
    on.pointerleave={pointer.leave()}
    on.touchmove={if pointer.began_on_spot { event.prevent_default() }}
    ...
  >
    <Scenery orchard={@orchard}/>
    <Ladders/>
    if not @held_feet.is_empty() { <Stretch/> }
    <Pickers/>
    for i, spot in @orchard.spots key i { <Spot at={spot} letter={@orchard.letter_of(spot)}/> }
    for i, fruit in @orchard.crop key i { <HangingFruit fruit={fruit}/> }
    if game.is_perfect { <Blossom/> }
  </svg>
}

view Ladders() {
  for picker, standing in game.plan.ladders key picker {
    ladder = standing else continue
    <g
      class="ladder"
      class.selected={player.hand == :selected(picker)}
      class.lifted={player.lifted_picker == picker}
    >
      <LadderPicture ladder={ladder}/>
    </g>
  }
}

// A cord runs from the feet in hand to the pointer, and turns into a ladder where one can stand.
view Stretch() {
  live loose_end = if pointer.target is some(spot) { position_of(spot) } else { pointer.position }
  live corners = @held_feet.map(position_of) + [@loose_end].filter_map(end => end)

  if pointer.outlook is :stands(ladder) {
    <g class="preview"><LadderPicture ladder={ladder}/></g>
  } else {
    <polygon
      class="cord"
      class.refused={pointer.outlook is :refused(_)}
      points={@corners.map(corner => corner.pair()).join(" ")}
    />
  }
}

view Spot(at: Point, letter: Str) {
  live outlook = player.hand.foresee(at, game.plan)
  live owner = game.plan.picker_with_foot(at)

  fn press(key: KeyEvent) {
    if not (key.repeat or key.ctrl or key.meta) { player.choose(at) }
  }

  <g
    class={if @owner is some(picker) { "spot taken shirt-{picker}" } else { "spot" }}
    class.aimed={pointer.target == at}
    class.ruled-out={not @held_feet.is_empty() and @outlook is :refused(_)}
    transform={move_to(at)}
    role="button"
    tabindex="0"
    aria-label="Spot {letter}"
    aria-description="{at.x} across, {at.y} down"
    aria-pressed={@held_feet.has(at)}
    on.focus={pointer.aim_at(at)}
    on.blur={pointer.leave()}
    on.keydown.enter={press(event)}
    on.keydown.space.prevent={press(event)}
  >
    <circle class="spot-shadow" cx="3" cy="6" r="28"/>
    if @outlook is :stands(ladder) { <circle class="promise reaches-{ladder.top.name}" r="41"/> }
    <path
      class="stone"
      transform="rotate({scatter(seed_of(at), 360)})"
      d="M-27-6Q-22-26-2-27 21-28 27-7 30 14 12 25-8 31-21 18-29 8-27-6Z"
    />
    <text y="10">{letter}</text>
  </g>
}
