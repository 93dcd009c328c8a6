// How hard an orchard is, by how well a player does who never plans ahead.
import ./harvest
import ./orchard { Orchard }
import ./solver

pub table Grade | title: Str {
  gentle        | "Gentle"
  tricky        | "Tricky"
  knotty        | "Knotty"
}

// The best grab picks all of the best possible harvest, at least four fifths of it, or less.
pub spec fn has_grade(orchard: Orchard, grade: Grade) -> Bool {
  any best: Size {
    solver.is_best_count(orchard, best) and any grabbed: Size {
      solver.is_best_grab(orchard, grabbed) and match grade {
        :gentle => grabbed == best
        :tricky => grabbed < best and grabbed * 5 >= best * 4
        :knotty => grabbed * 5 < best * 4
      }
    }
  }
}

pub fn Grade.of(orchard: Orchard, best: Size) -> Grade {
  proved require solver.is_best_count(orchard, best)
  claim has_grade(orchard, result)

  match harvest.stars(solver.best_grab(orchard), best) {
    3 => :gentle
    2 => :tricky
    else => :knotty
  }
}
