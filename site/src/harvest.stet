// What a plan's ladders bring in.
import ./geometry { Point }
import ./geometry_proofs { apart_shares_no_point }
import ./ladder { Fruit }
import ./plan { Picker, Plan }

// The fruit that the pickers bring in, in the crop's order.
pub fn picked(plan: Plan) -> List<Fruit> {
  claim result == plan.orchard.crop.filter(fruit => is_over_tall_ladder(plan, fruit))
  claim result.size == size_of(plan)
  claim result.size <= plan.orchard.crop.size

  // A fruit counts once.
  claim result.all_distinct(fruit => fruit.at)

  plan.orchard.crop.filter(fruit => picker_of(plan, fruit) is not none)
}

pub spec fn size_of(plan: Plan) -> Int {
  plan.orchard.crop.count(fruit => is_over_tall_ladder(plan, fruit))
}

pub spec fn is_over_tall_ladder(plan: Plan, fruit: Fruit) -> Bool {
  any picker in 0..plan.ladders.size { can_pick(plan, picker, fruit) }
}

pub spec fn can_pick(plan: Plan, picker: Int, fruit: Fruit) -> Bool {
  0 <= picker < plan.ladders.size
    and plan.ladders[picker] is some(ladder)
    and ladder.feet.contains(fruit.at)
    and ladder.meters() >= fruit.kind.meters
}

pub fn picker_of(plan: Plan, fruit: Fruit) -> Picker? {
  claim (result is not none) == is_over_tall_ladder(plan, fruit)
  claim if result is some(picker) { can_pick(plan, picker, fruit) }
  claim every picker in 0..plan.ladders.size {
    if can_pick(plan, picker, fruit) { result == picker }
  } by {
    if result is some(first) and first < picker {
      pickers_never_meet(plan, first, picker, fruit.at)
    }
  }

  plan.ladders.find_where(ladder => ladder is some(standing) and standing.reaches(fruit))
}

pub fn basket(plan: Plan, picker: Picker) -> List<Fruit> {
  claim result == in_reach_of(plan, picker)
  claim result.all_distinct(fruit => fruit.at)

  plan.orchard.crop.filter(fruit => picker_of(plan, fruit) == picker)
}

pub spec fn in_reach_of(plan: Plan, picker: Int) -> [Fruit] {
  plan.orchard.crop.filter(fruit => can_pick(plan, picker, fruit))
}

// Tip out all the baskets, and that's the harvest, with nothing lost and nothing twice.
pub proof fn baskets_make_the_harvest(plan: Plan) {
  claim is_permutation(tipped_out(plan, plan.ladders.size), picked(plan))

  first_baskets(plan, plan.ladders.size)
}

pub proof fn basket_sizes_add_up(plan: Plan) {
  claim range_list(0, plan.ladders.size).sum(picker => in_reach_of(plan, picker).size)
    == size_of(plan)

  first_baskets(plan, plan.ladders.size)
  prove tipped_out(plan, plan.ladders.size).size == size_of(plan)
}

spec fn tipped_out(plan: Plan, basket_count: Int) -> [Fruit] {
  range_list(0, basket_count).flat_map(picker => in_reach_of(plan, picker))
}

proof fn first_baskets(plan: Plan, count: Int) {
  require 0 <= count <= plan.ladders.size

  spec so_far =
    plan.orchard.crop.filter(fruit => any picker in 0..count { can_pick(plan, picker, fruit) })
  claim is_permutation(tipped_out(plan, count), so_far)

  if count > 0 {
    last = count - 1
    first_baskets(plan, last)
    prove every fruit in plan.orchard.crop {
      every picker in 0..last {
        not (can_pick(plan, picker, fruit) and can_pick(plan, last, fruit))
      }
    } by {
      pickers_never_meet(plan, picker, last, fruit.at)
    }

    prove tipped_out(plan, count) == tipped_out(plan, last) + in_reach_of(plan, last)
  }
}

// The pickers take turns, so that all their baskets fill together.
pub fn picking_order(plan: Plan) -> List<Fruit> {
  claim is_permutation(result, picked(plan))

  picked(plan).sorted_by(fruit => turn_of(plan, fruit))
}

fn turn_of(plan: Plan, fruit: Fruit) -> Int {
  picker = picker_of(plan, fruit) else panic("only picked fruit has a turn")
  basket(plan, picker).find(fruit) else panic("picked fruit is in its picker's basket")
}

// No two ladders cover the same point or share a foot, so no fruit can go in two baskets.
pub proof fn pickers_never_meet(plan: Plan, first: Picker, second: Picker, point: Point) {
  require first < second < plan.ladders.size
  claim if plan.ladders[first] is some(one) and plan.ladders[second] is some(other) {
    not (one.feet.contains(point) and other.feet.contains(point))
      and not (one.feet.has_corner(point) and other.feet.has_corner(point))
  }

  if plan.ladders[first] is some(one) and plan.ladders[second] is some(other) {
    apart_shares_no_point(one.feet, other.feet, point)
  }
}

pub type Stars = Int where 0 <= it <= 3

// The harvests that earn one, two and three stars: half of the best that's possible, four fifths of
// it, and all of it.
pub fn star_targets(best: Size) -> [Int; 3] { [best.ceil_div(2), (best * 4).ceil_div(5), best] }

pub fn stars(count: Size, best: Size) -> Stars {
  claim (result >= 1) == (count * 2 >= best)
  claim (result >= 2) == (count * 5 >= best * 4)
  claim (result == 3) == (count >= best)

  star_targets(best).count(target => count >= target)
}
