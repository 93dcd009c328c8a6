import ./harvest
import ./plan { Plan }
import ./samples { stand }
import ./solver

// These were worked out by a separate program, which tests for inside by adding up areas.
const answers: List<(Int, Text)> = [
  (16, "ADE"),
  (20, "DEH BCF"),
  (21, "CEF ADG"),
  (23, "GIJ CEF ADH"),
  (19, "BCD GHK FIJ"),
  (17, "BCL EIK DFH"),
  (18, "EFJ AIM BGN"),
  (26, "DEK GNO ABF HJM"),
  (24, "BEG JLM HKN ACI"),
  (21, "GHQ BEK INO ADF"),
  (29, "FKO LPQ AIJ MNR BGH"),
  (36, "JPS FIO AEH CDL MNR"),
]

test "each orchard's best harvest is the known one, and its known ladders pick that much" {
  expect answers.size == levels.size
  index = each(0..12)
  (best, ladders) = answers[index]
  var plan = Plan(levels[index].orchard)
  for picker, feet in ladders.split(' ').list() { stand(edit plan, picker, feet) }
  expect harvest.picked(plan).size == best
  expect solver.best_count(plan.orchard) == best

  // The fifth orchard's note says that some fruit has to be left from then on.
  expect (best < plan.orchard.crop.size) == (index >= 4)
}
