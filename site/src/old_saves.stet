// Earlier versions saved every orchard's ladders and best harvest as one text in localStorage. It's
// still read, and never written. All that the game knows of that format is in this file.
import json { Json }
import ./bests { Best, Bests }
import ./harvest { Stars }
import ./notation
import ./plan { Plan }
import ./puzzle { Puzzle }
import ./saves { Move, Save, is_move_in, last_move }

pub const storage_key = "orchards"

data Entry { ladders: List<Text> = [], best: Size = 0, stars: Stars = 0 }
Entry is Json

pub type OldSaves { by_key: Map<Text, Entry> = Map() }
pub OldSaves is Json { is_saved = true }

pub fn OldSaves.new() -> OldSaves { OldSaves {} }

data UnreadEntries is Json { by_key: Map<Text, json.RawJson> = Map() }

// If an entry is damaged, the others are read one by one, so that they aren't lost with it.
pub fn read(text: Str) -> OldSaves? {
  if json.try_decode<OldSaves>(text) is some(whole) { return whole }

  unread = try json.try_decode<UnreadEntries>(text)
  var by_key = Map<Text, Entry>()
  for key, raw in unread.by_key {
    by_key[key] = json.try_decode<Entry>(raw.text()) else continue
  }

  OldSaves { by_key }
}

pub fn OldSaves.best_at(self, key: Str) -> Best {
  entry = @by_key.get(key) else return Best {}
  Best { count: entry.best, stars: entry.stars }
}

// Today's harvests are added to these.
pub fn OldSaves.bests(self) -> Bests {
  claim every key: Text { result.at(key) == @best_at(key) }

  var kept = Bests()
  for key, _ in @by_key { kept.raise(key, @best_at(key)) }
  kept
}

// This is empty if no earlier version has saved a move in that orchard.
pub fn OldSaves.ladders_in(self, puzzle: Puzzle) -> List<Text> {
  @by_key.get(puzzle.key())?.ladders else []
}

// A tab of an earlier version may still be open. So each of today's moves notes the old ladders
// that it replaces, and if those change afterward, that tab has made a later move.
pub fn OldSaves.move_to(self, plan: Plan, puzzle: Puzzle) -> Move {
  Move { ladders: notation.write(plan), old_ladders: @ladders_in(puzzle) }
}

// The ladders as the player last left them, in whichever version that was.
pub fn OldSaves.newest_ladders(self, todays: Map<Text, Save>, puzzle: Puzzle) -> List<Text> {
  claim if every _, save in todays { not is_move_in(save, puzzle) } {
    result == @ladders_in(puzzle)
  }

  claim if last_move(todays, puzzle) is some(move) and @ladders_in(puzzle) == move.old_ladders {
    result == move.ladders
  }

  old_ladders = @ladders_in(puzzle)
  move = last_move(todays, puzzle) else return old_ladders
  has_moved_since = not old_ladders.is_empty() and old_ladders != move.old_ladders
  if has_moved_since { old_ladders } else { move.ladders }
}
