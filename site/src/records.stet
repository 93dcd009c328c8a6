// Each orchard's best harvest. Earlier versions saved all of the records as one text, with the
// ladders in them, and later saves are added to what that holds.
import json { Json }
import ./grade { Grade }
import ./harvest { Stars }
import ./puzzle { Puzzle }
import ./saves { Save }
import ./trail { TrailNumber }

pub data Record { ladders: List<Text> = [], best: Size = 0, stars: Stars = 0 }
Record is Json

pub type Records { by_key: Map<Text, Record> = Map() }
  // No orchard's best harvest ever falls, and no star is taken away.
  claim every method {
    every key: Text {
      @at(key).best >= (old self).at(key).best and @at(key).stars >= (old self).at(key).stars
    }
  }

pub Records is Json { is_saved = true }

pub fn Records.new() -> Records { Records {} }

data UnreadRecords is Json { by_key: Map<Text, json.RawJson> = Map() }

// If a record is damaged, the others are read one by one, so that they aren't lost with it.
pub fn read_saved(text: Str) -> Records? {
  if json.try_decode<Records>(text) is some(whole) { return whole }

  unread = try json.try_decode<UnreadRecords>(text)
  var by_key = Map<Text, Record>()
  for key, raw in unread.by_key {
    by_key[key] = json.try_decode<Record>(raw.text()) else continue
  }

  Records { by_key }
}

pub fn Records.at(self, key: Str) -> Record { @by_key.get(key) else Record {} }

pub fn Records.stars_at(self, grade: Grade, number: TrailNumber) -> Stars {
  @at(Puzzle.trail(grade, number).key()).stars
}

pub fn Records.trail_stars(self, grade: Grade) -> Int {
  List.filled_by(trail.length, i => @stars_at(grade, i + 1)).sum()
}

// The orchard that Continue opens.
pub fn Records.next_on(self, grade: Grade) -> TrailNumber {
  claim if any number: TrailNumber { @stars_at(grade, number) == 0 } {
    @is_first_below(grade, 1, result)
  } else if any number: TrailNumber { @stars_at(grade, number) < 3 } {
    @is_first_below(grade, 3, result)
  } else {
    result == 1
  }

  @first_below(grade, 1) else (@first_below(grade, 3) else 1)
}

fn Records.first_below(self, grade: Grade, stars: Stars) -> TrailNumber? {
  for number in 1..=trail.length {
    if @stars_at(grade, number) < stars { return number }
  }

  none
}

pub spec fn Records.is_first_below(self, grade: Grade, stars: Stars, first: TrailNumber) -> Bool {
  @stars_at(grade, first) < stars and every number: TrailNumber {
    if number < first { @stars_at(grade, number) >= stars }
  }
}

// Raises each orchard's best and stars to the highest that were saved for it.
pub fn Records.add_harvests(edit self, saves: Map<Text, Save>) {
  claim every _, save in saves {
    if save.deed is :harvested(count, stars) {
      @at(save.orchard_key).best >= count and @at(save.orchard_key).stars >= stars
    }
  }

  // Nothing else raises them.
  claim every key: Text {
    @at(key).best == (old self).at(key).best or any _, save in saves {
      save.orchard_key == key and save.deed is :harvested(count, _) and count == @at(key).best
    }
  }

  claim every key: Text {
    @at(key).stars == (old self).at(key).stars or any _, save in saves {
      save.orchard_key == key and save.deed is :harvested(_, stars) and stars == @at(key).stars
    }
  }

  for _, save in saves {
    :harvested(count, stars) = save.deed else continue
    edit record = @by_key.get_or_insert(save.orchard_key, Record {})
    record.best = max(record.best, count)
    record.stars = max(record.stars, stars)
  }
}
