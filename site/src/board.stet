// The orchard as the player sees it from above.
import ./drawing { move_to, scatter, seed_of }
import ./fruit_picture { FruitShape }
import ./geometry { Point }
import ./orchard { Orchard }
import ./scenery { Scenery }

pub view Board(orchard: Orchard) {
  <svg class="board" viewBox={drawing.view_box} role="group" aria-label="The orchard">
    <Scenery orchard={orchard}/>
    for i, spot in orchard.spots key i { <Spot at={spot} letter={orchard.letter_of(spot)}/> }
    for i, fruit in orchard.crop key i {
      <g class="fruit" transform={move_to(fruit.at)}><FruitShape kind={fruit.kind}/></g>
    }
  </svg>
}

view Spot(at: Point, letter: Str) {
  <g class="spot" transform={move_to(at)} role="button" tabindex="0" aria-label="Spot {letter}">
    <circle class="spot-shadow" cx="3" cy="6" r="28"/>
    <path
      class="stone"
      transform="rotate({scatter(seed_of(at), 360)})"
      d="M-27-6Q-22-26-2-27 21-28 27-7 30 14 12 25-8 31-21 18-29 8-27-6Z"
    />
    <text y="10">{letter}</text>
  </g>
}
