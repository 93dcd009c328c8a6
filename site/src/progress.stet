// Keeps the records in the browser. Each save edits the newest ones, which may be another tab's.
import storage
import ./grade { Grade }
import ./puzzle { Puzzle, season_puzzles }
import ./records { Record, Records }
import ./round { Round }

live saved = storage.slot("orchards", Records(), from_text: records.read_saved)

pub live season_stars = season_puzzles().sum(puzzle => record_of(puzzle).stars)

pub fn record_of(puzzle: Puzzle) -> Record { @saved.value.at(puzzle.key()) }

pub fn first_without_star() -> Puzzle? {
  season_puzzles().first_where(puzzle => record_of(puzzle).stars == 0)
}

pub fn trail_stars(grade: Grade) -> Int { @saved.value.trail_stars(grade) }

pub fn next_on(grade: Grade) -> Puzzle { :trail(grade, @saved.value.next_on(grade)) }

pub fn save_ladders(round: Round) { @saved.change(it => it.note_ladders(round)) }

pub fn save_harvest(round: Round) { @saved.change(it => it.note_harvest(round)) }
