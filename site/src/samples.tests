// A small orchard that the tests of the rules share, and a way to write ladders by their letters.
import ./geometry { Point }
import ./orchard { Orchard }
import ./plan { Picker, Plan }

// The spots are A B C D in the top row, E in the third, and F G H in the fourth.
const map = """
  o . 1 . o . o . . . . . o
  . 3 . 1 . . . 3 2 . 1 . .
  . . 2 . . . o . 1 . . . .
  o . . . o . o . . . . . 1
  """

pub fn sample_plan() -> Plan { Plan(Orchard.from_map(2, map)) }

pub fn spot(plan: Plan, letter: u8) -> Point { plan.orchard.spots[letter - 'A'] }

pub fn stand(edit plan: Plan, picker: Picker, feet: Str) {
  plan.stand(picker, spot(plan, feet[0]), spot(plan, feet[1]), spot(plan, feet[2]))
}
