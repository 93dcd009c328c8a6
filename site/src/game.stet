// The orchard that's open, and how its round stands. moves.stet changes its ladders, picking.stet
// plays out its harvest, and player.stet has what the player can do.
import ./address
import ./plan { Plan }
import ./puzzle { Puzzle }
import ./round { Round }

pub var round = Round(address.wanted_puzzle())
pub live puzzle = @round.puzzle
pub live level = @puzzle.level()
pub live best_possible = @round.best_possible
pub live plan = @round.plan
pub live phase = @round.phase
pub live count = @round.count()

pub live can_harvest = @phase == :planning and @plan.standing_count() > 0
pub live is_perfect = @round.is_perfect()

// A new round solves its orchard, so the one that's open isn't made again.
pub fn open(wanted: Puzzle) {
  if wanted != @puzzle { @round = Round(wanted) }
}

pub fn set_plan(next: Plan) { @round.set_plan(next) }

pub fn start_picking() { @round.start_picking() }

// Returns false if there's nothing left to pick.
pub fn pick_one() -> Bool { @round.pick_one() }

pub fn finish_picking() { @round.finish() }

pub fn call_off_picking() { @round.call_off() }
