// There are only 600 trail orchards, so every one is checked, as its link opens it.
import test_tabs { css }
import ./model
import ./playing { crew_counts, follow_hint, harvest_now, open_quietly }
import ./samples { orchard_at, trail_keys }
import ./solver

test "every trail orchard keeps every promise" {
  set_time_limit(300s)
  (name, title, ladders) =
    each(("gentle", "Gentle", 3), ("tricky", "Tricky", 4), ("knotty", "Knotty", 5))
  grown = orchard_at("{name}-{each(1..=200)}")
  best = solver.best_count(grown)
  expect grown.ladder_count == ladders
  expect model.grade(grown, best) == title
  expect solver.best_count(Orchard(ladders - 1, grown.spots, [], grown.crop)) < best
  expect model.can_reach_each_fruit(grown)
  expect grown.crop.size >= 24 and best * 4 >= grown.crop.size * 3
  expect Set.of(grown.crop.map(fruit => fruit.kind)).size == 3
  expect grown.molehills.size >= 3
}

test "no two trail orchards have the same crop, in whatever order it's listed" {
  crops = trail_keys().map(key => orchard_at(key).crop.sorted_by(it => (it.at.y, it.at.x)))
  expect Set.of(crops).size == 600
}

test "the hints stand all five ladders of a Knotty orchard, for three stars" with test_tabs {
  tab = open_quietly("/?orchard=knotty-7")
  expect tab.texts(css(".caption > *")) == ["Knotty trail, 7 of 200"]
  expect tab.texts(css(".crew strong")) == ["Hazel", "Rowan", "Olive", "Basil", "Ivy"]
  for _ in 0..5 { follow_hint(tab) }
  harvest_now(tab)
  expect crew_counts(tab).size == 5 and tab.count(css(".target.won")) == 3
  tab.click("Next orchard")
  expect tab.address() == "/?orchard=knotty-8" and tab.is_visible("Knotty trail, 8 of 200")
}

test "a number that's not on a trail opens the season" with test_tabs {
  tab = open_quietly("/?orchard={each("gentle-0", "knotty-201", "tricky-")}")
  expect tab.is_visible("Orchard 1 of 12") and tab.address() == "/?orchard=1"
}

test "Next orchard goes from the season to the trails, and then to the wild" with test_tabs {
  (from, to) = each(
    ("12", "Gentle 1"),
    ("gentle-200", "Tricky 1"),
    ("tricky-200", "Knotty 1"),
    ("knotty-200", "A Wild Orchard"),
    ("wild-4", "A Wild Orchard"),
  )
  tab = open_quietly("/?orchard={from}")
  follow_hint(tab)
  harvest_now(tab)
  tab.click("Next orchard")
  expect tab.texts(css("h2")) == [to] and tab.address() != "/?orchard={from}"
}

test "a trail orchard's ladders are saved, and a second tab can undo a move" with test_tabs {
  (tab, other) = (open_quietly("/?orchard=tricky-17"), open_quietly("/?orchard=tricky-17"))
  for _ in 0..2 { follow_hint(tab) }
  both = crew_counts(tab)
  expect both.size == 2 and crew_counts(other) == both
  other.click("Undo")
  tab.reload()
  expect crew_counts(tab) == both[..1]
}
