// A plan is written down as three letters for each picker, or none if their ladder is down.
import ./geometry { Point, Triangle }
import ./ladder { Ladder }
import ./orchard { Orchard }
import ./plan { Plan }

pub fn write(plan: Plan) -> List<Text> {
  claim spells(result, plan)

  plan.ladders.map(standing => write_ladder(plan.orchard, standing))
}

// The corners keep their order, since that's part of the plan that has to be read back.
fn write_ladder(orchard: Orchard, standing: Ladder?) -> Text {
  claim names(orchard, result, standing)

  feet = standing?.feet else return ""
  letters_of(orchard, feet.corners())
}

pub fn letters_of(orchard: Orchard, spots: [Point; 3]) -> Text {
  [a, b, c] = spots
  "{orchard.letter_of(a)}{orchard.letter_of(b)}{orchard.letter_of(c)}"
}

// Saved text may have been changed by hand, so a ladder that can't stand is left down.
pub fn restore(orchard: Orchard, ladders: [Text]) -> Plan {
  claim result.orchard == orchard
  claim every saved: Plan {
    if saved.orchard == orchard and spells(ladders, saved) { result == saved }
  }

  var plan = Plan(orchard)
  for picker in 0..min(ladders.size, orchard.ladder_count) {
    invariant every later in picker..plan.ladders.size { plan.ladders[later] is none }
    invariant every saved: Plan {
      if saved.orchard == orchard and spells(ladders, saved) {
        every done in 0..picker { plan.ladders[done] == saved.ladders[done] }
      }
    }

    feet = ladders[picker].bytes.filter_map(letter => orchard.spot_with(letter))
    [a, b, c] = feet else continue
    prove every saved: Plan {
      if saved.orchard == orchard and spells(ladders, saved) {
        saved.ladders[picker]?.feet == Triangle.through(a, b, c) and plan.has_room(picker, a, b, c)
      }
    } by {
      named_ladder_has_room(saved, plan, picker, ladders[picker], a, b, c)
    }

    plan.stand(picker, a, b, c) catch _ { continue }
  }

  plan
}

pub proof fn plan_reads_back(plan: Plan) { claim restore(plan.orchard, write(plan)) == plan }

pub spec fn spells(ladders: [Text], plan: Plan) -> Bool {
  ladders.size == plan.ladders.size and every picker in 0..ladders.size {
    names(plan.orchard, ladders[picker], plan.ladders[picker])
  }
}

spec fn names(orchard: Orchard, letters: Str, standing: Ladder?) -> Bool {
  spots = letters.bytes.filter_map(letter => orchard.spot_with(letter))
  feet = standing?.feet else return spots.size == 0
  spots == [feet.a, feet.b, feet.c]
}

proof fn named_ladder_has_room(
  saved: Plan,
  plan: Plan,
  picker: Size,
  letters: Str,
  a: Point,
  b: Point,
  c: Point,
) {
  require saved.builds_on(plan) and picker < saved.ladders.size
  require names(saved.orchard, letters, saved.ladders[picker])
  require letters.bytes.filter_map(letter => saved.orchard.spot_with(letter)) == [a, b, c]
  claim saved.ladders[picker]?.feet == Triangle.through(a, b, c)
  claim plan.has_room(picker, a, b, c)
}
