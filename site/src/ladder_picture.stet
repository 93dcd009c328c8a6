// A ladder from above. Two flared rails rise from its closest feet, and a pole from the third.
import ./drawing { Position, outline, position_of }
import ./geometry { Triangle, distance_squared }
import ./ladder { Ladder }

const rail_gap = 20.0

pub data Frame { left: Position, right: Position, pole: Position }

pub fn Frame.new(feet: Triangle) -> Frame {
  turns = [(feet.a, feet.b, feet.c), (feet.b, feet.c, feet.a), (feet.c, feet.a, feet.b)]
  (left, right, pole) = turns.sorted_by(turn => distance_squared(turn.0, turn.1))[0]
  Frame { left: position_of(left), right: position_of(right), pole: position_of(pole) }
}

fn Frame.top(self) -> Position { (@left + @right + @pole) / 3.0 }

fn Frame.bottom(self) -> Position { @left.toward(@right, 0.5) }

pub fn Frame.bottom_rung(self) -> Position { @bottom().toward(@top(), 0.25) }

pub fn Frame.top_rung(self) -> Position { @top() - @forward() * 25.0 }

// The basket hangs on the pole, in front of the picker.
pub fn Frame.hook(self) -> Position { @top() + @forward() * 62.0 }

fn Frame.forward(self) -> Position { (@pole - @top()) / (@pole - @top()).length() }

// The way that the picker faces, in radians clockwise from the top of the picture.
pub fn Frame.heading(self) -> F64 { @forward().x.atan2(-@forward().y) }

// A point on the curved rail that rises from this foot, `share` of the way up.
fn Frame.on_rail(self, foot: Position, share: F64) -> Position {
  outward = (foot - @bottom()) / (foot - @bottom()).length()
  bend = @bottom().toward(@top(), 0.3) + outward * rail_gap * 1.5
  end = @top() + outward * rail_gap
  foot.toward(bend, share).toward(bend.toward(end, share), share)
}

fn Frame.timber(self) -> Text {
  rails = [@left, @right].map(
    foot => List.filled_by(13, i => @on_rail(foot, F64(i) / 12.0).pair()).join(" ")
  )
  rungs = [0.4, 0.57, 0.73, 0.87, 1.0].map(
    share => "M{@on_rail(@left, share).pair()} {@on_rail(@right, share).pair()}"
  )
  "M{rails[0]}M{rails[1]}M{@pole.pair()} {@top().pair()}{rungs.join("")}"
}

pub view Footprint(ladder: Ladder) {
  <polygon class="footprint reaches-{ladder.top.name}" points={outline(ladder.feet)}/>
}

pub view LadderPicture(ladder: Ladder) {
  live timber = Frame(ladder.feet).timber()

  <Footprint ladder={ladder}/>
  <path
    class="timber shadow"
    d={@timber}
    transform="translate({ladder.meters() * 2} {ladder.meters() * 3})"
  />
  <path class="timber edge" d={@timber}/>
  <path class="timber" d={@timber}/>
}
