// The claims stop at Round and Bests. This checks the handlers that drive them, by playing long
// random games on the page and in a notebook, and comparing the two after every step.
import random { Rng }
import test_tabs { BrowserTab, css, wait }
import ./crew
import ./model { Feet }
import ./orchard { Orchard }
import ./playing { crew_counts, open_quietly, standing_spots, tally }
import ./samples { orchard_at }

type Step =
  | stand
  | take_down
  | undo
  | redo
  | send
  | skip
  | wait_it_out
  | change_orchard
  | reload
  | copy_link
  | open_link

// Some come up more often, so that there are ladders to harvest and harvests to interrupt.
const steps: List<Step> = Step.all + [Step.stand, :stand, :stand, :send, :send]

data Plot { orchard_key: Text, name: Text, orchard: Orchard, ladders: List<Feet?>, best: Int = 0 }

fn Plot.new(key: Str, name: Str) -> Plot {
  orchard = orchard_at(key)
  Plot { orchard_key: key, name, orchard, ladders: List.filled(orchard.ladder_count, none) }
}

fn Plot.baskets(self) -> List<Int> {
  @ladders.filter_map(feet => model.fruit_count(@orchard, try feet))
}

fn Plot.any_stance(self, edit rng: Rng) -> Feet {
  spots = rng.sample(@orchard.spots, 3)
  [spots[0], spots[1], spots[2]]
}

fn Plot.allows(self, feet: Feet) -> Bool {
  is_clear = not @ladders.any(ladder => ladder is some(other) and model.tangle(feet, other))
  is_clear and model.can_stand(feet)
}

fn Plot.free_stance(self, edit rng: Rng) -> Feet? {
  for _ in 0..50 {
    feet = @any_stance(edit rng)
    if @allows(feet) { return feet }
  }

  none
}

fn Plot.letters(self, feet: Feet) -> List<Text> { feet.map(foot => @orchard.letter_of(foot)) }

data Notebook {
  open: Plot,
  other: Plot,
  to_undo: List<List<Feet?>> = [],
  to_redo: List<List<Feet?>> = [],
  phase: round.Phase = :planning,
}

fn Notebook.begin_move(edit self) {
  @to_undo.push(@open.ladders)
  @to_redo = []
  @phase = :planning
}

fn Notebook.set_ladder(edit self, picker: plan.Picker, feet: Feet?) {
  @begin_move()
  @open.ladders[picker] = feet
}

// What another tab did to an orchard holds here too, and a move there is one more step to undo.
fn Notebook.hear_of(edit self, plot: Plot) {
  if plot.name == @other.name {
    @other = plot
    return
  }

  if plot.ladders != @open.ladders { @begin_move() }
  @open = plot
}

fn Notebook.finish_harvest(edit self) {
  if @phase != :picking { return }
  @phase = :finished
  @open.best = max(@open.best, @open.baskets().sum())
}

// A step that the page doesn't offer just now is passed over.
fn Notebook.play(edit self, step: Step, tab: BrowserTab, edit rng: Rng) {
  match step {
    :stand => {
      picker = @open.ladders.find(none) else return
      feet = @open.free_stance(edit rng) else return
      playing.choose(tab, @open.letters(feet).join(""))
      @set_ladder(picker, feet)
    }
    :take_down => {
      picker = rng.below(@open.ladders.size)
      if @open.ladders[picker] is none { return }
      tab.click("Take down {crew.name(picker)}'s ladder")
      @set_ladder(picker, none)
    }
    :undo => {
      ladders = @to_undo.pop() else return
      tab.click("Undo")
      @to_redo.push(replace(edit @open.ladders, ladders))
      @phase = :planning
    }
    :redo => {
      ladders = @to_redo.pop() else return
      tab.click("Redo")
      @to_undo.push(replace(edit @open.ladders, ladders))
      @phase = :planning
    }
    :send => {
      if @phase != :planning or @open.baskets().is_empty() { return }
      tab.click("Send up the pickers")
      wait(1200ms)  // The first fruit is in a basket by then.
      @phase = :picking
    }
    :skip => {
      if @phase == :picking { tab.click("Skip") }
      @finish_harvest()
    }
    :wait_it_out => {
      wait(10s)
      @finish_harvest()
    }
    :change_orchard => {
      tab.click("Orchards")
      tab.click(css(".tile strong", text: @other.name))
      self = Notebook { open: @other, other: @open }
    }
    :reload => {
      tab.reload()
      self = Notebook { open: @open, other: @other }
    }
    :copy_link => {
      picker = rng.below(@open.ladders.size)
      feet = @open.ladders[picker] else return
      tab.click("Copy a link to {crew.name(picker)}'s ladder")
      ending = "?orchard={@open.orchard_key}&ladder={@open.letters(feet).sorted().join("")}"
      expect tab.copied()?.ends_with(ending) == true
    }
    :open_link => {
      free = if rng.below(2) == 0 { @open.free_stance(edit rng) } else { none }
      feet = free else @open.any_stance(edit rng)
      tab.visit("/?orchard={@open.orchard_key}&ladder={@open.letters(feet).join("")}")
      self = Notebook { open: @open, other: @other }
      picker = @open.ladders.find(none) else return
      if @open.allows(feet) { @set_ladder(picker, feet) }
    }
  }
}

fn Notebook.check(self, tab: BrowserTab) {
  (picked, crop_size) = (@open.baskets().sum(), @open.orchard.crop.size)
  expect tab.texts(css("h2")) == [@open.name]
  expect crew_counts(tab) == @open.baskets().map(size => "{size}")
  expect standing_spots(tab) == @open.ladders.map(
    standing => standing.map(feet => @open.letters(feet).sorted().join("")) else ""
  )
  expect tally(tab)[0] == match @phase {
    :planning => "{picked} of {crop_size} in reach"
    :picking => "{min(picked, 1)} of {crop_size} picked"
    :finished => "{picked} of {crop_size} picked"
  }

  shown_best = tab.texts(css(".caption span")).get(1)?.lower_ascii()
  expect shown_best == if @open.best > 0 { some("your best: {@open.best}") } else { none }
  expect tab.is_disabled("Undo") == @to_undo.is_empty()
  expect tab.is_disabled("Redo") == @to_redo.is_empty()
}

test "what's shown and saved follows the ladders through any game" with test_tabs {
  set_time_limit(120s)
  var rng = random.new(each(0..4))
  var notebook = Notebook { open: Plot("4", "Plum High"), other: Plot("2", "Elbow Room") }
  tab = open_quietly("/?orchard=4")
  for _ in 0..90 {
    notebook.play(steps[rng.below(steps.size)], tab, edit rng)
    notebook.check(tab)
  }
}

test "two tabs play one game, however they take turns" with test_tabs {
  set_time_limit(120s)
  var rng = random.new(each(0..4))
  start = Notebook { open: Plot("4", "Plum High"), other: Plot("2", "Elbow Room") }
  var notebooks = [start, start]
  tabs = [open_quietly("/?orchard=4"), open_quietly("/?orchard=4")]
  for turn in 0..12 {
    (busy, idle) = (turn % 2, 1 - turn % 2)

    // The tabs share a clock, so a turn ends with no harvest under way.
    for step in List.filled_by(3, _ => steps[rng.below(steps.size)]) + [Step.skip] {
      notebooks[busy].play(step, tabs[busy], edit rng)
      notebooks[idle].hear_of(copy notebooks[busy].open)
      for i, tab in tabs { notebooks[i].check(tab) }
    }
  }
}
