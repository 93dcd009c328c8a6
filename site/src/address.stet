// The page's address, which names an orchard and may carry a friend's ladder.
import browser
import router
import ./progress
import ./puzzle { Puzzle }

pub live named_puzzle = Puzzle.from_key(router.query("orchard") else "")

pub fn wanted_puzzle() -> Puzzle {
  @named_puzzle else (progress.first_without_star() else Puzzle.numbered(1))
}

pub fn sent_letters() -> Text? { router.query("ladder") }

pub fn link_to(puzzle: Puzzle, letters: Str) -> Text {
  "{window.origin}{window.location.pathname}{puzzle.address()}&ladder={letters}"
}

// Leaves just the orchard in the address, and nothing for Back to return to.
pub fn reset_to(puzzle: Puzzle) { router.replace(puzzle.address()) }

// After the last trail, there's always another wild one.
pub fn open_after(puzzle: Puzzle) {
  if puzzle.next() is some(next) { router.push(next.address()) } else { open_wild() }
}

pub fn open_wild() {
  router.push(Puzzle.wild(u32(Random.below(1_000_000))).address())
}
