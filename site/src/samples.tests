// The orchards and plans that the tests of the rules share, and a way to stand a ladder by its
// letters.
import random
import ./geometry { Point }
import ./orchard { Orchard }
import ./plan { Picker, Plan }
import ./puzzle { Puzzle }

// The spots are A B C D in the top row, E in the third, and F G H in the fourth.
const map = """
  o . 1 . o . o . . . . . o
  . 3 . 1 . . . 3 2 . 1 . .
  . . 2 . . . o . 1 . . . .
  o . . . o . o . . . . . 1
  """

pub fn sample_plan() -> Plan { Plan(Orchard.from_map(2, map)) }

pub fn spot(plan: Plan, letter: u8) -> Point { plan.orchard.spots[letter - 'A'] }

pub fn stand(edit plan: Plan, picker: Picker, feet: Str) {
  plan.stand(picker, spot(plan, feet[0]), spot(plan, feet[1]), spot(plan, feet[2]))
}

pub fn orchard_at(key: Str) -> Orchard {
  (Puzzle.from_key(key) else panic("that key names no orchard")).level().orchard
}

// The ladders that are left standing after forty tries at random stances.
pub fn random_plan(key: Str, seed: Int) -> Plan {
  var plan = Plan(orchard_at(key)), rng = random.new(seed)
  for _ in 0..40 {
    feet = rng.sample(plan.orchard.spots, 3)
    plan.stand(rng.below(plan.ladders.size), feet[0], feet[1], feet[2]) catch _ { continue }
  }

  plan
}

pub fn trail_keys() -> List<Text> {
  ["gentle", "tricky", "knotty"].flat_map(name => List.filled_by(200, i => "{name}-{i + 1}"))
}

// All that a player can see of an orchard: its ladders, and a map with each spot's letter.
pub fn chart(orchard: Orchard) -> Text {
  var marks = List.filled(10, List.filled(13, Text(".")))
  for spot in orchard.spots { marks[spot.y][spot.x] = orchard.letter_of(spot) }
  for molehill in orchard.molehills { marks[molehill.y][molehill.x] = "^" }
  for fruit in orchard.crop { marks[fruit.at.y][fruit.at.x] = "{fruit.kind.meters - 1}" }
  "{orchard.ladder_count} ladders\n" + marks.map(row => row.join(" ")).join("\n")
}
