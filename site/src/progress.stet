// What the browser remembers of each orchard: where the ladders were left, and the best harvest.
import json { Json }
import storage
import ./harvest { Stars }
import ./puzzle { Puzzle, season_puzzles }

pub data Record { ladders: List<Text> = [], best: Size = 0, stars: Stars = 0 }
Record is Json

data Records { by_key: Map<Text, Record> = Map() }
Records is Json

live saved = storage.slot("orchards", Records {})

pub live season_stars = season_puzzles().sum(puzzle => record_of(puzzle).stars)

pub fn record_of(puzzle: Puzzle) -> Record { @saved.value.by_key.get(puzzle.key()) else Record {} }

pub fn first_without_star() -> Puzzle? {
  season_puzzles().first_where(puzzle => record_of(puzzle).stars == 0)
}

pub fn save_ladders(puzzle: Puzzle, ladders: List<Text>) {
  @saved.change(it => it.by_key.get_or_insert(puzzle.key(), Record {}).ladders = copy ladders)
}

pub fn save_harvest(puzzle: Puzzle, count: Size, stars: Stars) {
  @saved.change(it => {
    edit record = it.by_key.get_or_insert(puzzle.key(), Record {})
    record.best = max(record.best, count)
    record.stars = max(record.stars, stars)
  })
}
