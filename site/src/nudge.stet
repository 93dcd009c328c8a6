// A nudge is one ladder that's sent to a friend in a link, as the letters of its three spots.
import ./geometry { Point }
import ./ladder { Ladder }
import ./notation
import ./orchard { Orchard }
import ./plan { Picker, Plan, Refusal }

// What came of opening a link. A refused ladder's letters are in capitals and in order.
pub type Arrival = stood(Picker) | unreadable | already_up | refused(letters: Text, reason: Refusal)

pub fn write(orchard: Orchard, ladder: Ladder) -> Text {
  claim named_spots(orchard, result) is some([a, b, c]) and stands_on(ladder, a, b, c)
  claim 'A' <= result[0] < result[1] < result[2] <= 'Z'

  alphabetical_letters(orchard, ladder.feet.corners())
}

// People read these letters, so a ladder has just one spelling, whichever way it was stood.
fn alphabetical_letters(orchard: Orchard, spots: [Point; 3]) -> Text {
  letters = notation.letters_of(orchard, spots).bytes.sorted()
  "{Char(letters[0])}{Char(letters[1])}{Char(letters[2])}"
}

// Returns none unless the letters are those of three different spots.
fn read(orchard: Orchard, letters: Str) -> [Point; 3]? {
  claim (result is none) == (named_spots(orchard, letters) is none)
  claim if result is some(spots) and named_spots(orchard, letters) is some(named) {
    are_same_spots(spots, named)
  }

  [first, second, third] = letters.upper_ascii().bytes.sorted() else return none
  a = try orchard.spot_with(first)
  b = try orchard.spot_with(second)
  c = try orchard.spot_with(third)
  if a == b or b == c or c == a { return none }
  [a, b, c]
}

// Stands the ladder for the first picker who's waiting, if the rules allow it.
pub fn receive(edit plan: Plan, letters: Str) -> Arrival {
  // No ladder is moved or taken down, and one at most is added.
  claim plan.builds_on(old plan)
  claim if result is :stood(picker) {
    plan.differs_only_for(picker, old plan)
  } else {
    identical(plan, old plan)
  }

  // A link that was copied can be read, and its ladder stands on the spots that it was sent from.
  claim every sent: Ladder {
    if write(plan.orchard, sent) returns written and letters == written {
      result != :unreadable
        and if result is :stood(picker) {
          stands_on(plan.ladders[picker], sent.feet.a, sent.feet.b, sent.feet.c)
        }
    }
  }

  // The first case that applies gives the outcome.
  claim match named_spots(plan.orchard, letters) {
    none => result == :unreadable
    some([a, b, c]) if (old plan).ladders.any(mine => stands_on(mine, a, b, c)) =>
      result == :already_up
    some([a, b, c]) => match (old plan).ladders.find(none) {
      none => result is :refused(_, :none_spare)
      some(picker) if (old plan).has_room(picker, a, b, c) =>
        result == :stood(picker) and stands_on(plan.ladders[picker], a, b, c)
      some(_) => result is :refused(_, reason) and reason != :none_spare
    }
  }

  [a, b, c] = read(plan.orchard, letters) else return :unreadable
  for standing in plan.ladders {
    feet = standing?.feet else continue
    if feet.has_corner(a) and feet.has_corner(b) and feet.has_corner(c) { return :already_up }
  }

  spelled = alphabetical_letters(plan.orchard, [a, b, c])
  picker = plan.idle_picker() else return :refused(spelled, :none_spare)
  prove if named_spots(plan.orchard, letters) is some(named) {
    plan.has_room(picker, a, b, c) == plan.has_room(picker, named[0], named[1], named[2])
  } by {
    room_in_any_order(plan, picker, a, b, c)
  }

  plan.stand(picker, a, b, c) catch reason { return :refused(spelled, reason) }
  :stood(picker)
}

proof fn room_in_any_order(plan: Plan, picker: Picker, a: Point, b: Point, c: Point) {
  spec has_room = plan.has_room(picker, a, b, c)
  claim plan.has_room(picker, a, c, b) == has_room
  claim plan.has_room(picker, b, a, c) == has_room
  claim plan.has_room(picker, b, c, a) == has_room
  claim plan.has_room(picker, c, a, b) == has_room
  claim plan.has_room(picker, c, b, a) == has_room
}

// The three different spots that these letters name, in either case.
spec fn named_spots(orchard: Orchard, letters: Str) -> [Point; 3]? {
  if letters.size != 3 { return none }
  a = try spot_named(orchard, letters[0])
  b = try spot_named(orchard, letters[1])
  c = try spot_named(orchard, letters[2])
  if a != b and b != c and c != a { [a, b, c] } else { none }
}

spec fn spot_named(orchard: Orchard, letter: u8) -> Point? {
  orchard.spots.get(Int(letter) - if letter >= 'a' { 'a' } else { 'A' })
}

spec fn stands_on(standing: Ladder?, a: Point, b: Point, c: Point) -> Bool {
  standing is some(ladder) and are_same_spots(ladder.feet.corners(), [a, b, c])
}

// The six orders are written out, which is much quicker to prove than is_permutation.
spec fn are_same_spots(these: [Point; 3], those: [Point; 3]) -> Bool {
  (a, b, c) = (these[0], these[1], these[2])
  other = (those[0], those[1], those[2])
  other == (a, b, c)
    or other == (a, c, b)
    or other == (b, a, c)
    or other == (b, c, a)
    or other == (c, a, b)
    or other == (c, b, a)
}
