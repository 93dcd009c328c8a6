// A nudge is one ladder that's sent to a friend in a link, as the letters of its three stones.
import ./geometry { Point }
import ./ladder { Ladder }
import ./orchard { Orchard }
import ./plan { Picker, Plan, Refusal }

// What came of opening a link. A refused ladder's letters are in capitals and in order.
pub type Arrival = stood(Picker) | unreadable | already_up | refused(letters: Text, reason: Refusal)

pub fn write(orchard: Orchard, ladder: Ladder) -> Text { spell(orchard, ladder.feet.corners()) }

fn spell(orchard: Orchard, stones: [Point]) -> Text {
  stones.map(stone => orchard.letter_of(stone)).sorted().join("")
}

// Returns none unless the letters are those of three different stones.
fn read(orchard: Orchard, letters: Str) -> [Point; 3]? {
  [first, second, third] = letters.upper_ascii().bytes.sorted() else return none
  a = try orchard.spot_with(first)
  b = try orchard.spot_with(second)
  c = try orchard.spot_with(third)
  if a == b or b == c or c == a { return none }
  [a, b, c]
}

// Stands the ladder for the first picker who's waiting, if the rules allow it.
pub fn receive(edit plan: Plan, letters: Str) -> Arrival {
  [a, b, c] = read(plan.orchard, letters) else return :unreadable
  if plan.ladders.any(
    ladder => ladder is some(standing) and [a, b, c].all(stone => standing.feet.has_corner(stone))
  ) {
    return :already_up
  }

  spelled = spell(plan.orchard, [a, b, c])
  picker = plan.idle_picker() else return :refused(spelled, :none_spare)
  plan.stand(picker, a, b, c) catch reason { return :refused(spelled, reason) }
  :stood(picker)
}
