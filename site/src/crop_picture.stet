// The fruit, and the pickers who climb up to put it in their baskets.
import ./baskets
import ./crew { PickerShape }
import ./drawing { Position, position_of, scatter }
import ./fruit_picture { FruitShape }
import ./game
import ./harvest
import ./ladder { Fruit, Ladder }
import ./ladder_picture { Frame }
import ./player
import ./pointer

// The ladders as they would be if the foot in hand were put down where the pointer is.
live previewed_ladders = with_preview(game.plan.ladders)

live basket_places = baskets.places(game.plan)

fn with_preview(take ladders: List<Ladder?>) -> List<Ladder> {
  if player.lifted_picker is some(picker) {
    ladders[picker] = if pointer.outlook is :stands(ladder) { ladder } else { none }
  }

  ladders.filter_map(ladder => ladder)
}

pub view Pickers() {
  live is_up = game.phase != :planning

  for picker, standing in game.plan.ladders key picker {
    ladder = standing else continue
    if player.lifted_picker == picker { continue }
    frame = Frame(ladder.feet)
    at = if @is_up { frame.top_rung() } else { frame.bottom_rung() }
    if @is_up and @basket_places[picker] is some(place) {
      <path class="rope shirt-{picker}" d="M{at.pair()} {place.pair()}"/>
      <Basket at={place}/>
    }
    <g
      class="picker"
      class.up={@is_up}
      style.translate="{at.x}px {at.y}px"
      style.rotate="{frame.heading()}rad"
    >
      <g class.busy={game.phase == :picking}><PickerShape picker={picker}/></g>
    </g>
  }
}

view Basket(at: Position) {
  <g transform="translate({at.pair()})">
    <g class="basket">
      <circle cx="7" cy="10" r="56" fill="#2b3d1440"/>
      <circle r="50" fill="#8a5a2b" stroke="#6b421c" stroke-width="14"/>
      <circle class="wicker" r="50"/>
    </g>
  </g>
}

pub view HangingFruit(fruit: Fruit) {
  live is_reached =
    @previewed_ladders.first_where(ladder => ladder.feet.contains(fruit.at))?.reaches(fruit)
  live is_gathered = game.round.gathered.has(fruit)
  live at = (if @is_gathered { place_in_basket(fruit) } else { none }) else position_of(fruit.at)

  <g
    class="fruit"
    class.gathered={@is_gathered}
    style.translate="{@at.x}px {@at.y}px"
    role="img"
    aria-label="{fruit.kind.name}, {fruit.at.x} across, {fruit.at.y} down"
  >
    if @is_reached == true and not @is_gathered { <circle class="in-reach" r="34"/> }
    <FruitShape kind={fruit.kind}/>
    if @is_reached == false {
      <g class="too-high" transform="translate(22 17)">
        <circle r="16"/><path d="M0 8V-8M-7-1 0-8 7-1"/>
      </g>
    }
  </g>
}

// Fruit is packed in a spiral, like the seeds of a sunflower.
fn place_in_basket(fruit: Fruit) -> Position? {
  picker = try harvest.picker_of(game.plan, fruit)
  place = try @basket_places[picker]
  basket = harvest.basket(game.plan, picker)
  turn = F64(try basket.find(fruit))
  radius = 37.0 * ((turn + 0.4) / F64(max(basket.size, 8))).sqrt()
  place + Position { x: (turn * 2.4).cos(), y: (turn * 2.4).sin() } * radius
}

// Blossom blows across a perfect harvest.
pub view Blossom() {
  for seed in 1..=60 {
    <g transform="translate({scatter(seed, 160) * 10 - 400} -130)">
      <ellipse
        class="petal"
        rx="13"
        ry="8"
        style.animation-delay="{scatter(seed + 99, 200) * 10}ms"
        style.animation-duration="{2500 + scatter(seed + 7, 200) * 10}ms"
      />
    </g>
  }
}
