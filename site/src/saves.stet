// Each move, link and best harvest is a save of its own, under a new id. None is ever written over,
// so a tab that hasn't yet heard of another's save can't erase it.
import json { Json }
import ./harvest { Stars }
import ./nudge { Arrival }
import ./plan { Plan }
import ./puzzle { Puzzle }
import ./round { Round }

// Only old_saves.stet uses `old_ladders`.
pub data Move { ladders: List<Text>, old_ladders: List<Text> = [] }
pub Move is Json { old_ladders as "earlier" }

pub type Deed = moved(Move) | opened_link(letters: Text) | harvested(count: Size, stars: Stars)

pub Deed is Json

// Of two saves, the one with the higher `order` is the later, and their ids settle a tie.
pub data Save { orchard_key: Text, order: Int, deed: Deed }
pub Save is Json { is_saved = true }

// A new save follows all that its tab has heard of, even if the clock has been put back.
pub fn next_order(saves: Map<Text, Save>, now_ms: Int) -> Int {
  claim result >= now_ms and every _, save in saves { result > save.order }

  var order = now_ms
  for _, save in saves { order = max(order, save.order + 1) }
  order
}

// A harvest counts only once it has finished.
pub fn harvest_of(round: Round) -> Deed? {
  spec count = harvest.picked(round.plan).size
  claim (result is none) == (round.phase != :finished)
  claim if result is some(deed) {
    deed == :harvested(count, harvest.stars(count, round.best_possible))
  }

  if round.phase == :finished { :harvested(round.count(), round.stars()) } else { none }
}

// A move has all of its orchard's ladders, so the moves and links that its tab knew of can go.
pub fn replaced_by_move(saves: Map<Text, Save>, puzzle: Puzzle) -> List<Text> {
  claim every id: Text {
    result.has(id)
      == (saves.get(id) is some(save)
        and save.orchard_key == puzzle.key()
        and save.deed is :moved(_) | :opened_link(_))
  }

  key = puzzle.key()
  var ids = List<Text>()
  for id, save in saves {
    if save.orchard_key == key and save.deed is not :harvested(_, _) { ids.push(id) }
  }

  ids
}

pub fn last_move(saves: Map<Text, Save>, puzzle: Puzzle) -> Move? {
  claim (result is none) == every _, save in saves { not is_move_in(save, puzzle) }
  claim if result is some(move) {
    any _, last in saves {
      is_move_in(last, puzzle) and last.deed == :moved(move) and every _, other in saves {
        if is_move_in(other, puzzle) { other.order <= last.order }
      }
    }
  }

  key = puzzle.key()
  var last: (Int, Str, read Move)? = none
  for id, save in saves {
    invariant if last is some((order, last_id, move)) {
      saves.get(last_id) == Save { orchard_key: key, order, deed: :moved(move) }
    }

    invariant every seen, other in saves {
      if not _rest.has(seen) and is_move_in(other, puzzle) {
        last is some((order, _, _)) and other.order <= order
      }
    }

    :moved(move) = save.deed else continue
    if save.orchard_key != key { continue }
    if last is some((order, last_id, _)) and (save.order, id) < (order, last_id) { continue }
    last = (save.order, id, move)
  }

  (_, _, move) = try last
  move
}

pub spec fn is_move_in(save: Save, puzzle: Puzzle) -> Bool {
  save.orchard_key == puzzle.key() and save.deed is :moved(_)
}

// `arrivals` has what came of each link, by its save's id.
pub data Joined { plan: Plan, arrivals: Map<Text, Arrival> = Map() }

// The links that no move has replaced join the player's own ladders, oldest first. That includes a
// link that's older than the last move, since the tab that made the move hadn't heard of it.
pub fn join_links(saves: Map<Text, Save>, puzzle: Puzzle, own: Plan) -> Joined {
  claim result.plan.builds_on(own)

  key = puzzle.key()
  var links = List<(Int, Text, Text)>()
  for id, save in saves {
    if save.orchard_key == key and save.deed is :opened_link(letters) {
      links.push((save.order, id, letters))
    }
  }

  var joined = Joined { plan: own }
  for (_, id, letters) in links.sorted() {
    joined.arrivals[id] = nudge.receive(edit joined.plan, letters)
  }

  joined
}
