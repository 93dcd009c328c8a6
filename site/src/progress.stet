// Keeps the saves in the browser, where they outlast a crash and every tab hears of them.
import page
import storage
import ./bests { Bests }
import ./grade { Grade }
import ./harvest { Stars }
import ./notation
import ./old_saves { OldSaves }
import ./orchard { Orchard }
import ./puzzle { Puzzle, season_puzzles }
import ./round { Round }
import ./saves { Deed, Joined, Save }

live stored = storage.records<Save>("saves")
live old_slot = storage.slot(old_saves.storage_key, OldSaves(), from_text: old_saves.read)

live old_bests = @old_slot.value.bests()
live bests = with_harvests(@old_bests, @stored.all)

pub live is_loaded = not @stored.is_loading
pub live season_stars = season_puzzles().sum(stars_in)

fn with_harvests(take known: Bests, all: Map<Text, Save>) -> Bests {
  known.add_harvests(all)
  known
}

pub fn best_in(puzzle: Puzzle) -> Size { @bests.at(puzzle.key()).count }

pub fn stars_in(puzzle: Puzzle) -> Stars { @bests.at(puzzle.key()).stars }

pub fn ladders_in(puzzle: Puzzle, orchard: Orchard) -> Joined {
  own = @old_slot.value.newest_ladders(@stored.all, puzzle)
  saves.join_links(@stored.all, puzzle, notation.restore(orchard, own))
}

pub fn first_without_star() -> Puzzle? {
  season_puzzles().first_where(puzzle => stars_in(puzzle) == 0)
}

pub fn trail_stars(grade: Grade) -> Int { @bests.trail_stars(grade) }

pub fn next_on(grade: Grade) -> Puzzle { :trail(grade, @bests.next_on(grade)) }

// The new move and the removals are stored all or none.
pub fn save_move(round: Round) {
  replaced = saves.replaced_by_move(@stored.all, round.puzzle)
  move = @old_slot.value.move_to(round.plan, round.puzzle)
  _ = add(round.puzzle, :moved(move))
  for id in replaced { @stored.remove(id) }
}

// Returns the save's id.
pub fn save_link(puzzle: Puzzle, letters: Str) -> Text { add(puzzle, :opened_link(letters)) }

pub fn save_harvest(round: Round) {
  deed = saves.harvest_of(round) else return
  if round.count() > best_in(round.puzzle) or round.stars() > stars_in(round.puzzle) {
    _ = add(round.puzzle, deed)
  }
}

fn add(puzzle: Puzzle, deed: Deed) -> Text {
  id = page.uuid()
  order = saves.next_order(@stored.all, Clock.now().ms())
  @stored.set(id, Save { orchard_key: puzzle.key(), order, deed })
  id
}
