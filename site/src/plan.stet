// A plan says where each picker's ladder stands. The rules are claims on its type, so the page
// can't hold a plan that breaks them.
import ./geometry { Point, Triangle, are_apart, distance_squared, side }
import ./ladder { Ladder }
import ./orchard { Orchard }
import ./tangle_proofs { share_ground, tangled_triangles_meet }

// A picker is known by their position in a plan's ladders.
pub type Picker = Size

pub type Refusal =
  | none_spare
  | soft_ground
  | foot_taken(Picker)
  | in_a_line
  | too_wide
  | tangles(Picker)

pub type Plan { pub readonly orchard: Orchard, pub readonly ladders: List<Ladder?> }
  claim @ladders.size == @orchard.ladder_count
  claim every picker in 0..@ladders.size {
    if @ladders[picker] is some(ladder) { is_on_firm_ground(ladder.feet, @orchard) }
  }
  claim every first in 0..@ladders.size {
    every second in 0..@ladders.size {
      if first != second and @ladders[first] is some(one) and @ladders[second] is some(other) {
        are_apart(one.feet, other.feet)
      }
    }
  }

pub spec fn is_on_firm_ground(feet: Triangle, orchard: Orchard) -> Bool {
  orchard.spots.has(feet.a) and orchard.spots.has(feet.b) and orchard.spots.has(feet.c)
}

pub fn Plan.new(orchard: Orchard) -> Plan {
  Plan { orchard, ladders: List.filled(orchard.ladder_count, none) }
}

pub fn Plan.idle_picker(self) -> Picker? { @ladders.find_where(ladder => ladder is none) }

pub fn Plan.standing_count(self) -> Int { @ladders.count(ladder => ladder is not none) }

pub fn Plan.picker_with_foot(self, spot: Point) -> Picker? {
  @ladders.find_where(ladder => ladder is some(standing) and standing.feet.has_corner(spot))
}

// Returns the ladder that the picker would have on these feet. Their present one isn't in the way,
// since it would be moved.
pub fn Plan.try_stance(self, picker: Picker, a: Point, b: Point, c: Point) -> Ladder fails Refusal {
  claim succeeds == @has_room(picker, a, b, c)
  claim if succeeds { Triangle.through(a, b, c) == result.feet }
  claim never (fails :none_spare)

  // A refusal that blames another ladder names one that's really in the way.
  claim if fails :tangles(neighbor) {
    neighbor != picker
      and @ladders[neighbor] is some(other)
      and Triangle.through(a, b, c) is some(feet)
      and share_ground(feet, other.feet)
  }

  claim if fails :foot_taken(neighbor) {
    neighbor != picker
      and @ladders[neighbor] is some(other)
      and (other.feet.has_corner(a) or other.feet.has_corner(b) or other.feet.has_corner(c))
  }

  spots = @orchard.spots
  if not (spots.has(a) and spots.has(b) and spots.has(c)) { fail Refusal.soft_ground }
  feet = Triangle.through(a, b, c) else fail Refusal.in_a_line
  ladder = Ladder.on(feet) else fail Refusal.too_wide
  for neighbor, standing in @ladders {
    if neighbor != picker and standing is some(other) and not are_apart(feet, other.feet) {
      proof tangled_triangles_meet(feet, other.feet)
      shares_foot = feet.corners().any(foot => other.feet.has_corner(foot))
      fail if shares_foot { Refusal.foot_taken(neighbor) } else { Refusal.tangles(neighbor) }
    }
  }

  ladder
}

pub spec fn Plan.has_room(self, picker: Picker, a: Point, b: Point, c: Point) -> Bool {
  feet = Triangle.through(a, b, c) else return false
  is_on_firm_ground(feet, @orchard)
    and max(distance_squared(a, b), max(distance_squared(b, c), distance_squared(c, a))) <= 10 * 10
    and every neighbor in 0..@ladders.size {
      if neighbor != picker and @ladders[neighbor] is some(other) { are_apart(feet, other.feet) }
    }
}

// Puts up the picker's ladder, or moves it if it's up already.
pub fn Plan.stand(edit self, picker: Picker, a: Point, b: Point, c: Point) fails Refusal {
  require picker < @ladders.size
  claim succeeds == (old self).has_room(picker, a, b, c)
  claim if fails {
    identical(self, old self)
  } else {
    @ladders[picker]?.feet == Triangle.through(a, b, c)
  }

  claim @differs_only_for(picker, old self)
  claim never (fails :none_spare)

  @ladders[picker] = @try_stance(picker, a, b, c)
}

pub fn Plan.take_down(edit self, picker: Picker) {
  require picker < @ladders.size
  claim @ladders[picker] is none and @differs_only_for(picker, old self)

  @ladders[picker] = none
}

pub spec fn Plan.differs_only_for(self, picker: Picker, before: Plan) -> Bool {
  identical(@orchard, before.orchard) and every other in 0..@ladders.size {
    other == picker or @ladders[other] == before.ladders[other]
  }
}

// This plan has all of that one's ladders, where they stood, and may have more.
pub spec fn Plan.builds_on(self, start: Plan) -> Bool {
  @orchard == start.orchard and every picker in 0..@ladders.size {
    start.ladders[picker] is none or @ladders[picker] == start.ladders[picker]
  }
}
