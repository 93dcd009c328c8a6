// Each grade has a trail of orchards. They grow as wild ones do, from seeds that were chosen ahead
// of time, so that opening one takes no search.
import ./grade { Grade }
import ./orchard { LadderCount, Orchard }
import ./trail_seeds
import ./wild

pub const length = 200

pub type TrailNumber = Int where 1 <= it <= length

pub table ladder_count(grade: Grade) -> LadderCount {
  :gentle => 3
  :tricky => 4
  :knotty => 5
}

pub fn orchard(grade: Grade, number: TrailNumber) -> Orchard {
  seeds = match grade {
    :gentle => trail_seeds.gentle
    :tricky => trail_seeds.tricky
    :knotty => trail_seeds.knotty
  }

  wild.grow_for(ladder_count(grade), seeds[number - 1])
}

pub table note(grade: Grade) -> Str {
  :gentle => "Stand each ladder where it picks the most, and take care over ties."
  :tricky => "Taking the most each time won't earn the third star."
  :knotty => "Taking the most each time earns one star at best. Plan all five together."
}
