import test_tabs { css }
import ./playing { choose, crew_counts, held_spots, open_quietly }

with test_tabs

test "each picker's row gives their own ladder's size and fruit" {
  tab = open_quietly("/?orchard=4")
  choose(tab, "ADH GIJ")
  expect tab.texts(css(".crew small"))
    == ["5 paces wide, 4 m tall", "8 paces wide, 2 m tall", "Waiting with a ladder"]
  expect crew_counts(tab) == ["6", "11"]
  tab.click("Take down Hazel's ladder")
  expect tab.texts(css(".crew li:has(.count) strong")) == ["Rowan"] and crew_counts(tab) == ["11"]
}

test "the key gives each fruit's height, and the widest stance that reaches it" {
  tab = open_quietly("/")
  expect tab.texts(css(".heights small")) == ["up to 10 paces", "up to 7 paces", "up to 5 paces"]
  expect tab.texts(css(".heights strong")).map(it => it.lower_ascii())
    == ["apples, 2 m", "pears, 3 m", "plums, 4 m"]
}

test "Undo and Redo go by whole changes, and drop a ladder that's half made" {
  tab = open_quietly("/?orchard=4")
  expect tab.is_disabled("Undo") and tab.is_disabled("Clear")

  // Lifting J and putting it back changes nothing.
  choose(tab, "ADH GIJ JJ")
  tab.click("Clear")
  expect crew_counts(tab).is_empty()
  choose(tab, "AD")
  tab.click("Undo")
  expect crew_counts(tab) == ["6", "11"] and held_spots(tab).is_empty()
  tab.click("Undo")
  expect crew_counts(tab) == ["6"]
  tab.click("Redo")
  expect crew_counts(tab) == ["6", "11"]
}
