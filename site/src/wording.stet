// The sentences that tell the player what's going on.
import ./crew
import ./hand { Hand }
import ./hints { Hint }
import ./ladder { Kind, Ladder }
import ./nudge { Arrival }
import ./orchard { Orchard }
import ./plan { Plan, Refusal }
import ./round { Round }

pub fn refusal(reason: Refusal) -> Text {
  match reason {
    :none_spare => "Every ladder is up. Move one of their feet, or take one down."
    :soft_ground => "The moles have been under there. A foot needs a lettered stone."
    :foot_taken(picker) =>
      "{crew.name(picker)}'s ladder has that stone, and ladders can't share one."
    :in_a_line => "Three feet in a line would topple over."
    :too_wide => "Too wide. A ladder's feet can be {Kind.apple.spread} paces apart at most."
    :tangles(picker) =>
      "That would tangle with {crew.name(picker)}'s ladder. They can't even touch."
  }
}

// This rounds up, so that a stance that's just over a limit never reads as being on it.
pub fn paces(distance_squared: Int) -> Text {
  var tenths = 0
  while tenths * tenths < distance_squared * 100 { tenths += 1 }
  if tenths % 10 == 0 { "{tenths / 10} paces" } else { "{tenths / 10}.{tenths % 10} paces" }
}

pub fn size(ladder: Ladder) -> Text {
  "{paces(ladder.feet.longest_edge_squared())} wide, {ladder.meters()} m tall"
}

pub fn stance(ladder: Ladder, orchard: Orchard) -> Text {
  reached = orchard.crop.count(fruit => ladder.reaches(fruit))
  too_high = orchard.crop.count(fruit => ladder.feet.contains(fruit.at)) - reached
  missed = if too_high > 0 { ", {too_high} too high" } else { "" }
  "{size(ladder)}: {reached} in reach{missed}."
}

pub fn next_step(hand: Hand, plan: Plan) -> Text {
  match hand {
    :selected(picker) if plan.ladders[picker] is some(ladder) =>
      "{crew.name(picker)}'s ladder is {stance(ladder, plan.orchard)}"
    :one_foot(_, _) => "One foot is down. Choose a stone for the second."
    :two_feet(picker, _, _) if plan.ladders[picker] is not none =>
      "Choose a new stone for that foot."
    :two_feet(_, _, _) =>
      "Now the third. Each ring has the color of the highest fruit it would reach."
    else => match plan.idle_picker() {
      some(picker) =>
        "Choose three lettered stones to stand {crew.name(picker)}'s ladder under the fruit."
      none => "Every ladder is up. Drag a foot to move it, or send up the pickers."
    }
  }
}

pub fn hint(step: Hint, orchard: Orchard) -> Text {
  match step {
    :ready => "Those ladders can't be bettered. Send up the pickers!"
    :take_down(picker) =>
      "A perfect harvest needs a ladder moved. Start with {crew.name(picker)}'s."
    :stand(_, feet) => {
      (first, second) = (orchard.letter_of(feet.a), orchard.letter_of(feet.b))
      "Two feet are down, on {first} and {second}. Choose the third, or ask again."
    }
  }
}

pub fn arrival(outcome: Arrival) -> Text {
  match outcome {
    :stood(picker) => "A friend sent {crew.name(picker)}'s ladder."
    :unreadable => "That link's ladder couldn't be read."
    :already_up => "You already have that ladder."
    :refused(letters, reason) => "A friend sent {letters}, but {obstacle(reason)}."
  }
}

fn obstacle(reason: Refusal) -> Text {
  match reason {
    :none_spare => "every ladder is up"
    :soft_ground => "a foot needs a lettered stone"
    :foot_taken(picker) => "it would share a stone with {crew.name(picker)}'s ladder"
    :in_a_line => "those stones are in a line"
    :too_wide => "that's too wide to stand"
    :tangles(picker) => "it would tangle with {crew.name(picker)}'s ladder"
  }
}

pub fn verdict(round: Round) -> Text {
  more = "The crew could pick {round.best_possible - round.count()} more."
  match round.stars() {
    0 => "Thin pickings, and no star yet. {more}"
    1 => "A fair harvest, and one star. {more}"
    2 => "A fine harvest, and two stars. {more}"
    else => "A perfect harvest, and three stars! No way of standing the ladders picks more."
  }
}
