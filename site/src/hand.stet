// A ladder goes up one foot at a time. The hand holds the feet that have been chosen so far, and
// the plan doesn't change until the third is down.
import ./geometry { Point, Triangle, distance_squared }
import ./geometry_proofs { apart_shares_no_point }
import ./ladder { Ladder, highest_kind }
import ./plan { Picker, Plan, Refusal }

pub type Hand =
  | empty
  | selected(picker: Picker)
  | one_foot(picker: Picker, first: Point)
  | two_feet(picker: Picker, first: Point, second: Point)

pub fn Hand.picker(self) -> Picker? {
  match self {
    :empty => none
    :selected(picker) | :one_foot(picker, _) | :two_feet(picker, _, _) => picker
  }
}

pub fn Hand.feet(self) -> List<Point> {
  match self {
    :empty | :selected(_) => []
    :one_foot(_, first) => [first]
    :two_feet(_, first, second) => [first, second]
  }
}

// Returns the hand after the player chooses a spot. Choosing a foot that's in hand takes it back.
pub fn Hand.choose(self, spot: Point, edit plan: Plan) -> Hand fails Refusal {
  require (@picker() else 0) < plan.ladders.size
  claim if fails or result != :empty { identical(plan, old plan) }
  claim if @picker() is some(picker) { plan.differs_only_for(picker, old plan) }

  // A first choice starts a spare ladder or lifts the foot that's there, so a new ladder never
  // takes the place of one that's standing.
  claim if self is not :two_feet(_, _, _) { identical(plan, old plan) }
  claim if succeeds and @feet().is_empty() {
    match result {
      :one_foot(picker, first) => first == spot and plan.ladders[picker] is none
      :two_feet(picker, first, second) => plan.ladders[picker] is some(ladder)
        and is_permutation(ladder.feet.corners(), [first, second, spot])
      else => false
    }
  }

  claim if succeeds and not @feet().is_empty() and result != :empty { result.picker() == @picker() }

  // With a ladder to spare, a first foot is refused only if no ladder could have it.
  claim if fails and @feet().is_empty() and plan.idle_picker() is some(picker) {
    every second: Point {
      every third: Point { not plan.has_room(picker, spot, second, third) }
    }
  }

  // A second foot is refused only if no third could make a ladder of it.
  claim if fails and self is :one_foot(picker, first) {
    every third: Point { not plan.has_room(picker, first, spot, third) }
  }

  // A third is taken just when the rules allow it, and the ladder then stands on those three.
  claim if self is :two_feet(picker, first, second) and spot != first and spot != second {
    succeeds == (old plan).has_room(picker, first, second, spot)
      and (fails or plan.ladders[picker]?.feet == Triangle.through(first, second, spot))
  }

  match self {
    :empty | :selected(_) => begin(spot, plan)
    :one_foot(_, first) if spot == first => :empty
    :one_foot(picker, first) => {
      check_clear(spot, picker, plan)
      if highest_kind(distance_squared(first, spot)) is none { fail Refusal.too_wide }
      :two_feet(picker, first, spot)
    }
    :two_feet(picker, first, second) if spot == first => :one_foot(picker, second)
    :two_feet(picker, first, second) if spot == second => :one_foot(picker, first)
    :two_feet(picker, first, second) => {
      plan.stand(picker, first, second, spot)
      :empty
    }
  }
}

// Lifts the foot that's on this spot, or else starts a spare ladder there.
fn begin(spot: Point, plan: Plan) -> Hand fails Refusal {
  if plan.picker_with_foot(spot) is some(owner) and plan.ladders[owner] is some(ladder) {
    staying = ladder.feet.corners().filter(foot => foot != spot)
    return :two_feet(owner, staying[0], staying[1])
  }

  picker = plan.idle_picker() else fail Refusal.none_spare
  check_clear(spot, picker, plan)
  :one_foot(picker, spot)
}

// The plan would refuse this foot in the end, but it's kinder to say so at once.
fn check_clear(spot: Point, picker: Picker, plan: Plan) fails Refusal {
  claim if fails {
    every one: Point {
      every other: Point {
        not plan.has_room(picker, spot, one, other) and not plan.has_room(picker, one, spot, other)
      }
    }
  }

  for neighbor, standing in plan.ladders {
    if neighbor != picker and standing is some(ladder) {
      prove every feet: Triangle {
        if feet.has_corner(spot) and geometry.are_apart(feet, ladder.feet) {
          not ladder.feet.contains(spot) and not ladder.feet.has_corner(spot)
        }
      } by {
        apart_shares_no_point(feet, ladder.feet, spot)
      }

      if ladder.feet.has_corner(spot) { fail Refusal.foot_taken(neighbor) }
      if ladder.feet.contains(spot) { fail Refusal.tangles(neighbor) }
    }
  }
}

// What choosing a spot would do.
pub type Outlook = unfinished | stands(Ladder) | refused(Refusal)

// This makes the choice on a copy of the plan, so a preview can't differ from the real thing.
pub fn Hand.foresee(self, spot: Point, plan: Plan) -> Outlook {
  var trial = copy plan
  next = @choose(spot, edit trial) catch refusal { return :refused(refusal) }
  if next == :empty and self is :two_feet(picker, _, _) and trial.ladders[picker] is some(ladder) {
    return :stands(ladder)
  }

  :unfinished
}
