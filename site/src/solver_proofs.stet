// Why the search finds the best harvest. A harvest is the sum of what each ladder reaches. Every
// ladder that reaches anything is among the open stances, and `most` tries every choice of those.
part of solver

// How much fruit a ladder on these feet would pick.
spec fn reach(crop: [Fruit], feet: Triangle) -> Int {
  ladder = Ladder.on(feet) else return 0
  crop.count(fruit => ladder.reaches(fruit))
}

// A spare ladder could stand on these feet.
spec fn fits(plan: Plan, feet: Triangle) -> Bool {
  is_on_firm_ground(feet, plan.orchard)
    and Ladder.on(feet) is not none
    and every picker in 0..plan.ladders.size {
      if plan.ladders[picker] is some(other) { are_apart(feet, other.feet) }
    }
}

spec fn is_open(plan: Plan, stance: Stance) -> Bool {
  fits(plan, stance.feet)
    and stance.fruit_count == reach(plan.orchard.crop, stance.feet)
    and stance.fruit_count > 0
}

spec fn is_richest_first(open: [Stance]) -> Bool {
  every later in 0..open.size {
    every earlier in 0..later { open[earlier].fruit_count >= open[later].fruit_count }
  }
}

spec fn is_drawn_from(choice: Choice, chosen: Choice, open: [Stance], spare: Int) -> Bool {
  choice.stances.size <= chosen.stances.size + spare
    and every stance in choice.stances { chosen.stances.has(stance) or open.has(stance) }
}

// A player may start a triangle from any of its corners, but the search lists it only once.
spec fn is_same_ground(one: Triangle, other: Triangle) -> Bool {
  (one.a, one.b, one.c) == (other.a, other.b, other.c)
    or (one.a, one.b, one.c) == (other.b, other.c, other.a)
    or (one.a, one.b, one.c) == (other.c, other.a, other.b)
}

proof fn same_ground_reaches_alike(crop: [Fruit], one: Triangle, other: Triangle) {
  require is_same_ground(one, other)
  claim reach(crop, one) == reach(crop, other)
  claim one.longest_edge_squared() == other.longest_edge_squared()

  prove one.longest_edge_squared() == other.longest_edge_squared()

  if Ladder.on(one) is some(first) and Ladder.on(other) is some(second) {
    count_same(crop, fruit => first.reaches(fruit), fruit => second.reaches(fruit))
  }
}

proof fn same_ground_tangles_alike(one: Triangle, other: Triangle, third: Triangle) {
  require is_same_ground(one, other)
  claim are_apart(one, third) == are_apart(other, third)
  claim not are_apart(one, other)
}

spec fn stands_for(stance: Stance, crop: [Fruit], feet: Triangle) -> Bool {
  is_same_ground(stance.feet, feet) and stance.fruit_count == reach(crop, feet)
}

spec fn is_listed(open: [Stance], crop: [Fruit], feet: Triangle) -> Bool {
  any stance in open { stands_for(stance, crop, feet) }
}

spec fn lists_all_that_fit(plan: Plan, open: [Stance]) -> Bool {
  crop = plan.orchard.crop
  every feet: Triangle {
    if fits(plan, feet) and reach(crop, feet) > 0 { is_listed(open, crop, feet) }
  }
}

// The numbers of a triangle's spots, from the lowest to the highest.
spec fn spot_numbers(spots: Spots, feet: Triangle) -> Triple {
  opaque

  require spots.has(feet.a) and spots.has(feet.b) and spots.has(feet.c)
  claim result.0 < result.1 < result.2 < spots.size
  claim Triangle.through(spots[result.0], spots[result.1], spots[result.2]) is some(made)
    and is_same_ground(made, feet)

  (a, b, c) =
    (spots.find(feet.a) else never, spots.find(feet.b) else never, spots.find(feet.c) else never)
  (low, high) = if a < b { (a, b) } else { (b, a) }
  if c < low { (c, low, high) } else if c < high { (low, c, high) } else { (low, high, c) }
}

proof fn numbers_give_stance(plan: Plan, picker: Picker, feet: Triangle) {
  require fits(plan, feet) and reach(plan.orchard.crop, feet) > 0
  claim stance_on(plan, picker, spot_numbers(plan.orchard.spots, feet)) is some(stance)
    and stands_for(stance, plan.orchard.crop, feet)

  (a, b, c) = spot_numbers(plan.orchard.spots, feet)
  spots = plan.orchard.spots
  if Triangle.through(spots[a], spots[b], spots[c]) is some(made) {
    same_ground_reaches_alike(plan.orchard.crop, made, feet)
    prove every other: Triangle { are_apart(made, other) == are_apart(feet, other) } by {
      same_ground_tangles_alike(made, feet, other)
    }

    prove plan.has_room(picker, spots[a], spots[b], spots[c])
  }
}

spec fn has_pairs_below(found: [Triple], count: Size, c: Size) -> Bool {
  every b in 0..count {
    every a in 0..b { found.has((a, b, c)) }
  }
}

spec fn has_triples_below(found: [Triple], count: Size) -> Bool {
  every c in 0..count { has_pairs_below(found, c, c) }
}

proof fn triples_list_all_that_fit(plan: Plan, picker: Picker, tried: [Triple], open: [Stance]) {
  require has_triples_below(tried, plan.orchard.spots.size)
  require every numbers in tried {
    if stance_on(plan, picker, numbers) is some(stance) { open.has(stance) }
  }

  claim lists_all_that_fit(plan, open)

  crop = plan.orchard.crop
  prove every feet: Triangle {
    if fits(plan, feet) and reach(crop, feet) > 0 { is_listed(open, crop, feet) }
  } by {
    numbers = spot_numbers(plan.orchard.spots, feet)
    numbers_give_stance(plan, picker, feet)
    has_triple(tried, plan.orchard.spots.size, numbers.0, numbers.1, numbers.2)
  }
}

proof fn has_triple(tried: [Triple], count: Size, a: Int, b: Int, c: Int) {
  require has_triples_below(tried, count) and 0 <= a < b < c < count
  claim tried.has((a, b, c))
}

// The most that `spare` ladders can pick from these stances. Each is either taken or passed over.
spec fn most(open: [Stance], spare: Int) -> Int {
  decreases open.size
  claim result >= 0

  if open.size == 0 or spare <= 0 { return 0 }
  max(open[0].fruit_count + most(clear_of(open[0], open[1..]), spare - 1), most(open[1..], spare))
}

spec fn clear_of(stance: Stance, open: [Stance]) -> [Stance] {
  open.filter(other => are_apart(stance.feet, other.feet))
}

proof fn most_from(open: [Stance], i: Int, spare: Int) {
  require 0 <= i < open.size and spare > 0
  claim most(open[i..], spare) == max(
    open[i].fruit_count + most(clear_of(open[i], open[i + 1..]), spare - 1),
    most(open[i + 1..], spare),
  )
}

// This is why the search can give up early.
proof fn most_is_bounded(open: [Stance], spare: Int, richest: Int) {
  require spare >= 0 and richest >= 0 and every stance in open { stance.fruit_count <= richest }
  decreases open.size
  claim most(open, spare) <= spare * richest

  if open.size > 0 and spare > 0 {
    most_is_bounded(clear_of(open[0], open[1..]), spare - 1, richest)
    most_is_bounded(open[1..], spare, richest)
  }
}

spec fn basket_size(plan: Plan, picker: Int) -> Int {
  if 0 <= picker < plan.ladders.size and plan.ladders[picker] is some(ladder) {
    reach(plan.orchard.crop, ladder.feet)
  } else {
    0
  }
}

proof fn basket_is_reach(plan: Plan, picker: Int) {
  require 0 <= picker < plan.ladders.size
  claim harvest.in_reach_of(plan, picker).size == basket_size(plan, picker)

  if plan.ladders[picker] is some(ladder) {
    prove Ladder.on(ladder.feet) == ladder
    count_same(
      plan.orchard.crop,
      fruit => harvest.can_pick(plan, picker, fruit),
      fruit => ladder.reaches(fruit),
    )
  }
}

proof fn reaches_add_up(plan: Plan) {
  spec pickers = range_list(0, plan.ladders.size)
  claim harvest.size_of(plan) == pickers.sum(picker => basket_size(plan, picker))

  harvest.basket_sizes_add_up(plan)
  prove every picker in pickers {
    harvest.in_reach_of(plan, picker).size == basket_size(plan, picker)
  } by {
    basket_is_reach(plan, picker)
  }
}

proof fn one_more_ladder(before: Plan, after: Plan, picker: Picker) {
  require after.differs_only_for(picker, before)
    and picker < before.ladders.size
    and before.ladders[picker] is none
  claim harvest.size_of(after) == harvest.size_of(before) + basket_size(after, picker)

  reaches_add_up(before)
  reaches_add_up(after)  // Both harvests are sums, which differ only for this picker.
  sum_differs_at(
    range_list(0, after.ladders.size),
    picker,
    it => basket_size(before, it),
    it => basket_size(after, it),
  )
}

spec fn is_stance_of(stance: Stance, plan: Plan, picker: Int) -> Bool {
  opaque

  0 <= picker < plan.ladders.size
    and plan.ladders[picker] is some(ladder)
    and stands_for(stance, plan.orchard.crop, ladder.feet)
}

proof fn stances_are_apart(plan: Plan, first: Int, one: Stance, second: Int, other: Stance) {
  require first != second and is_stance_of(one, plan, first) and is_stance_of(other, plan, second)
  claim are_apart(one.feet, other.feet) and one != other

  if plan.ladders[first] is some(near) and plan.ladders[second] is some(far) {
    same_ground_tangles_alike(one.feet, near.feet, far.feet)
    same_ground_tangles_alike(other.feet, far.feet, one.feet)
  }
}

// Pickers whose ladders are all among the open stances pick no more than `most` says.
proof fn most_covers(rival: Plan, pickers: [Int], open: [Stance], spare: Int) {
  require pickers.size <= spare and pickers.all_distinct(picker => picker)
  require every picker in pickers {
    any stance in open { is_stance_of(stance, rival, picker) }
  }

  decreases open.size
  claim pickers.sum(picker => basket_size(rival, picker)) <= most(open, spare)

  if pickers.size == 0 { return }
  if pickers.find_where(picker => is_stance_of(open[0], rival, picker)) is some(at) {
    // Someone has the first stance, so the other pickers are all clear of it.
    others = pickers.without(at)
    rest = clear_of(open[0], open[1..])
    prove every picker in others {
      any stance in rest { is_stance_of(stance, rival, picker) }
    } by {
      stays_open(rival, pickers[at], picker, open)
    }

    most_covers(rival, others, rest, spare - 1)
  } else {
    most_covers(rival, pickers, open[1..], spare)
  }
}

proof fn stays_open(rival: Plan, first: Int, second: Int, open: [Stance]) {
  require first != second and open.size > 0 and is_stance_of(open[0], rival, first)
  require any stance in open { is_stance_of(stance, rival, second) }
  claim any stance in clear_of(open[0], open[1..]) { is_stance_of(stance, rival, second) }

  if open.find_where(stance => is_stance_of(stance, rival, second)) is some(at) {
    stances_are_apart(rival, first, open[0], second, open[at])
  }
}

// Whatever a rival adds to the plan is a choice of open stances, one for each of its newcomers.
proof fn no_rival_adds_more(plan: Plan, open: [Stance], rival: Plan) {
  require rival.builds_on(plan)
  require if plan.idle_picker() is not none { lists_all_that_fit(plan, open) }

  spec spare = plan.ladders.size - plan.standing_count()
  claim harvest.size_of(rival) <= harvest.size_of(plan) + most(open, spare)

  added = newcomers(plan, rival, plan.ladders.size)
  newcomers_add_up(plan, rival, plan.ladders.size)
  reaches_add_up(plan)
  reaches_add_up(rival)
  prove every picker in added {
    any stance in open { is_stance_of(stance, rival, picker) }
  } by {
    newcomer_is_listed(plan, open, rival, picker)
  }

  most_covers(rival, added, open, spare)
}

// Of the first `count` pickers, those who are idle in the plan and pick something in its rival.
spec fn newcomers(plan: Plan, rival: Plan, count: Int) -> [Int] {
  range_list(0, count).filter(picker => is_newcomer(plan, rival, picker))
}

spec fn is_newcomer(plan: Plan, rival: Plan, picker: Int) -> Bool {
  0 <= picker < plan.ladders.size
    and plan.ladders[picker] is none
    and basket_size(rival, picker) > 0
}

proof fn newcomers_add_up(plan: Plan, rival: Plan, count: Int) {
  require rival.builds_on(plan) and 0 <= count <= plan.ladders.size

  spec added = newcomers(plan, rival, count)
  claim added.size + plan.ladders[..count].count(ladder => ladder is not none) <= count
  claim range_list(0, count).sum(picker => basket_size(rival, picker))
    == range_list(0, count).sum(picker => basket_size(plan, picker))
      + added.sum(picker => basket_size(rival, picker))

  if count > 0 { newcomers_add_up(plan, rival, count - 1) }
}

proof fn newcomer_is_listed(plan: Plan, open: [Stance], rival: Plan, picker: Int) {
  require rival.builds_on(plan) and is_newcomer(plan, rival, picker)
  require if plan.idle_picker() is not none { lists_all_that_fit(plan, open) }
  claim any stance in open { is_stance_of(stance, rival, picker) }

  if rival.ladders[picker] is some(ladder) {
    prove fits(plan, ladder.feet)
    prove is_listed(open, plan.orchard.crop, ladder.feet)
    if open.first_where(stance => stands_for(stance, plan.orchard.crop, ladder.feet))
        is some(found) {
      unfold is_stance_of(found, rival, picker)
    }
  }
}
