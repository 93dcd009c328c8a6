// Each orchard's best harvest and stars, as they're worked out from the saves.
import ./grade { Grade }
import ./harvest { Stars }
import ./puzzle { Puzzle }
import ./saves { Save }
import ./trail { TrailNumber }

pub data Best { count: Size = 0, stars: Stars = 0 }

pub type Bests { by_key: Map<Text, Best> = Map() }
  // No orchard's best harvest ever falls, and no star is taken away.
  claim every method {
    every key: Text {
      @at(key).count >= (old self).at(key).count and @at(key).stars >= (old self).at(key).stars
    }
  }

pub fn Bests.new() -> Bests { Bests {} }

pub fn Bests.at(self, key: Str) -> Best { @by_key.get(key) else Best {} }

pub fn Bests.raise(edit self, key: Str, to: Best) {
  edit best = @by_key.get_or_insert(key, Best {})
  best.count = max(best.count, to.count)
  best.stars = max(best.stars, to.stars)
}

pub fn Bests.stars_at(self, grade: Grade, number: TrailNumber) -> Stars {
  @at(Puzzle.trail(grade, number).key()).stars
}

pub fn Bests.trail_stars(self, grade: Grade) -> Int {
  List.filled_by(trail.length, i => @stars_at(grade, i + 1)).sum()
}

// The orchard that Continue opens.
pub fn Bests.next_on(self, grade: Grade) -> TrailNumber {
  claim if any number: TrailNumber { @stars_at(grade, number) == 0 } {
    @is_first_below(grade, 1, result)
  } else if any number: TrailNumber { @stars_at(grade, number) < 3 } {
    @is_first_below(grade, 3, result)
  } else {
    result == 1
  }

  @first_below(grade, 1) else (@first_below(grade, 3) else 1)
}

fn Bests.first_below(self, grade: Grade, stars: Stars) -> TrailNumber? {
  for number in 1..=trail.length {
    if @stars_at(grade, number) < stars { return number }
  }

  none
}

pub spec fn Bests.is_first_below(self, grade: Grade, stars: Stars, first: TrailNumber) -> Bool {
  @stars_at(grade, first) < stars and every number: TrailNumber {
    if number < first { @stars_at(grade, number) >= stars }
  }
}

// Raises each orchard's best and stars to the highest that were saved for it.
pub fn Bests.add_harvests(edit self, saves: Map<Text, Save>) {
  claim every _, save in saves {
    if save.deed is :harvested(count, stars) {
      @at(save.orchard_key).count >= count and @at(save.orchard_key).stars >= stars
    }
  }

  // Nothing else raises them.
  claim every key: Text {
    @at(key).count == (old self).at(key).count or any _, save in saves {
      save.orchard_key == key and save.deed is :harvested(count, _) and count == @at(key).count
    }
  }

  claim every key: Text {
    @at(key).stars == (old self).at(key).stars or any _, save in saves {
      save.orchard_key == key and save.deed is :harvested(_, stars) and stars == @at(key).stars
    }
  }

  for _, save in saves {
    :harvested(count, stars) = save.deed else continue
    @raise(save.orchard_key, Best { count, stars })
  }
}
