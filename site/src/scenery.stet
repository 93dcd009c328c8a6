// The parts of the picture that stay put: grass, hedge, molehills and the crowns of the trees.
import ./drawing { height, move_to, pace, scatter, seed_of, width }
import ./geometry { Point, grid_height, grid_width }
import ./ladder { Fruit }
import ./orchard { Orchard }

pub view Scenery(orchard: Orchard) {
  <g aria-hidden="true">
    <Grass/>
    for seed in 1..=46 { <Weed seed={seed}/> }
    <Hedge/>
    <Crowns crop={orchard.crop}/>
    for i, fruit in orchard.crop key i { <Leaves at={fruit.at}/> }
    <path class="grid" d={grid_lines()}/>
    for i, at in orchard.molehills key i { <Molehill at={at}/> }
  </g>
}

pub view Grass() {
  <rect class="grass" x={-pace} y={-pace} width={width} height={height}/>
  for column in 0..=grid_width by 2 {
    <rect class="mown" x={column * pace} y={-pace} width={pace} height={height}/>
  }
}

fn grid_lines() -> Text {
  var lines = ""
  for x in 0..=grid_width { lines.add("M{x * pace} 0V{grid_height * pace}") }
  for y in 0..=grid_height { lines.add("M0 {y * pace}H{grid_width * pace}") }
  lines
}

view Weed(seed: Int) {
  <g transform="translate({scatter(seed, 125) * 10 - 25} {scatter(seed + 300, 95) * 10 - 25})">
    if seed % 3 == 0 {
      <path class="petals" d="M-7 0H7M-3.5-6 3.5 6M3.5-6-3.5 6"/>
      <circle r="3" fill="#f2c230"/>
    } else {
      <path class="tuft" d="M-5 0q0-7-5-11M0 0v-15M5 0q0-7 5-11"/>
    }
  </g>
}

// Each dash of a round-ended line is a bush.
view Hedge() {
  <rect class="hedge shade" x={-pace + 5} y={-pace + 8} width={width} height={height}/>
  <rect class="hedge" x={-pace} y={-pace} width={width} height={height}/>
  <rect class="hedge lit" x={-pace} y={-pace} width={width} height={height}/>
}

// Every fruit has a clump of leaves, and clumps that are close merge into the crown of a tree.
pub view Crowns(crop: List<Fruit>) {
  <g class="crown-shadow" transform="translate(14 20)"><Clumps crop={crop} radius={50}/></g>
  <g class="crown-rim"><Clumps crop={crop} radius={50}/></g>
  <g class="crown" transform="translate(-3 -5)"><Clumps crop={crop} radius={41}/></g>
}

view Clumps(crop: List<Fruit>, radius: Int) {
  for i, fruit in crop key i {
    <path
      class="clump"
      transform="{move_to(fruit.at)} rotate({scatter(seed_of(fruit.at), 72)})"
      d="M0-38V0M36-12 0 0M22 31 0 0M-22 31 0 0M-36-12 0 0"
      stroke-width={radius * 2 - 14}
    />
  }
}

view Leaves(at: Point) {
  <g class="leaves" transform="{move_to(at)} rotate({scatter(seed_of(at), 360)})">
    <path d="M30-14q6-20 28-18-4 22-28 18ZM-26-20q-20-2-22-24 22 0 22 24ZM-6 34q10 18-6 32-14-16 6-32Z"/>
  </g>
}

view Molehill(at: Point) {
  <g class="molehill" transform={move_to(at)}>
    <ellipse cx="4" cy="8" rx="33" ry="24" fill="#2b3d1430"/>
    <path d="M-31 8q-2-13 9-18 4-14 19-13 15-3 21 11 14 5 13 19-4 16-31 16T-31 8Z" fill="#7b5434"/>
    <ellipse cx="-3" cy="-6" rx="17" ry="12" fill="#946842"/>
    <path class="crumbs" d="M-39 16h0M38-8h0M-17 11h0M15 10h0M27 25h0"/>
    <ellipse cx="-2" cy="-7" rx="9" ry="6" fill="#3d2817"/>
    <g class="mole" style.animation-delay="{scatter(seed_of(at), 30)}s">
      <path d="M-14-6v-10a12 12 0 0 1 24 0v10q-12 7-24 0Z" fill="#453f4a"/>
      <path d="M-7-19h0M3-19h0" stroke="white" stroke-width="3" stroke-linecap="round"/>
      <circle cx="-2" cy="-12" r="4" fill="#f5a3ad"/>
    </g>
  </g>
}
