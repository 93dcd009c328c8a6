// A plan is written down as three letters for each picker, or none if their ladder is down.
import ./orchard { Orchard }
import ./plan { Plan }

pub fn write(plan: Plan) -> List<Text> {
  plan.ladders.map(standing => {
    ladder = standing else return ""
    ladder.feet.corners().map(foot => plan.orchard.letter_of(foot)).join("")
  })
}

// Saved text may have been changed by hand, so a ladder that can't stand is left down.
pub fn restore(orchard: Orchard, ladders: [Text]) -> Plan {
  claim result.orchard == orchard

  var plan = Plan(orchard)
  for picker in 0..min(ladders.size, orchard.ladder_count) {
    feet = ladders[picker].bytes.filter_map(letter => orchard.spot_with(letter))
    [a, b, c] = feet else continue
    plan.stand(picker, a, b, c) catch _ { continue }
  }

  plan
}
