// The orchard that's open, the ladders in it and what's been picked from them. They're one value,
// so that the page can't show the count of other ladders, or of another orchard.
import ./grade { Grade, has_grade }
import ./harvest { Stars }
import ./ladder { Fruit }
import ./plan { Plan }
import ./puzzle { Puzzle }
import ./solver

pub type Phase = planning | picking | finished

pub type Round {
  pub readonly puzzle: Puzzle,
  pub readonly best_possible: Size,
  pub readonly grade: Grade?,
  pub readonly plan: Plan,
  pub readonly phase: Phase = :planning,
  pub readonly gathered: List<Fruit> = [],
  to_pick: List<Fruit> = [],
}
  claim @plan.orchard == @puzzle.level().orchard
  claim solver.is_best_count(@plan.orchard, @best_possible)
  claim (@grade is not none) == (@puzzle is :daily(_) | :wild(_))
  claim if @grade is some(shown) { has_grade(@plan.orchard, shown) }
  claim match @phase {
    :planning => @gathered.is_empty()
    :picking => is_permutation(@gathered + @to_pick, harvest.picked(@plan))
    :finished => is_permutation(@gathered, harvest.picked(@plan))
  }

pub fn Round.new(puzzle: Puzzle) -> Round {
  claim result.puzzle == puzzle and result.phase == :planning
  claim result.plan == Plan(puzzle.level().orchard)

  orchard = puzzle.level().orchard
  best_possible = solver.best_count(orchard)
  grade = if puzzle is :daily(_) | :wild(_) { Grade.of(orchard, best_possible) } else { none }
  Round { puzzle, best_possible, grade, plan: Plan(orchard) }
}

pub fn Round.count(self) -> Size {
  claim result <= harvest.size_of(@plan) <= @best_possible
  claim if @phase == :planning { result == 0 }
  claim if @phase == :finished { result == harvest.size_of(@plan) }

  @gathered.size
}

pub fn Round.stars(self) -> Stars {
  claim result == harvest.stars(@count(), @best_possible)
  claim if @phase == :finished { (result == 3) == is_unbeaten(@plan) }

  harvest.stars(@count(), @best_possible)
}

pub fn Round.is_perfect(self) -> Bool {
  claim result == (@phase == :finished and is_unbeaten(@plan))

  @phase == :finished and @stars() == 3
}

// No way of standing the ladders picks more.
pub spec fn is_unbeaten(plan: Plan) -> Bool {
  every rival: Plan {
    if rival.orchard == plan.orchard { harvest.size_of(rival) <= harvest.size_of(plan) }
  }
}

// Changing the ladders calls off any harvest.
pub fn Round.set_plan(edit self, plan: Plan) {
  require plan.orchard == @plan.orchard
  claim @plan == plan and @puzzle == old @puzzle and @phase == :planning

  @call_off()
  @plan = plan
}

// Puts the fruit back on the trees, so that the ladders can be moved.
pub fn Round.call_off(edit self) {
  claim @phase == :planning and @has_ladders_of(old self)

  @phase = :planning
  @gathered = []
}

pub fn Round.start_picking(edit self) {
  claim @phase == :picking and @gathered.is_empty() and @has_ladders_of(old self)

  @to_pick = harvest.picking_order(@plan)
  @gathered = []
  @phase = :picking
}

// Returns false if there's nothing left to pick.
pub fn Round.pick_one(edit self) -> Bool {
  claim result == (@phase == :picking and old @gathered.size < harvest.size_of(@plan))
  claim @gathered.size == old @gathered.size + Int(result)
  claim @phase == old @phase and @has_ladders_of(old self)

  if @phase != :picking or @to_pick.is_empty() { return false }
  @gathered.push(@to_pick.remove(0))
  true
}

// A harvest that was called off stays off.
pub fn Round.finish(edit self) {
  claim @phase == if old @phase == :planning { Phase.planning } else { Phase.finished }
  claim @has_ladders_of(old self)

  if @phase != :picking { return }
  @gathered.append(replace(edit @to_pick, []))
  @phase = :finished
}

pub spec fn Round.has_ladders_of(self, before: Round) -> Bool {
  @puzzle == before.puzzle and @plan == before.plan
}
