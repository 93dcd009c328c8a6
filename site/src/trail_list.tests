import test_tabs { css }
import ./playing { blank_phone, open_quietly }
import ./stored { store_old_saves, store_save }

with test_tabs

test "a trail's list has the stars of each of its orchards, and follows a tab of any version" {
  tab = open_quietly("/")
  tab.click("Orchards")
  tab.click("See all 200 Knotty orchards")
  earned = [("knotty-2", 3), ("knotty-200", 1), ("tricky-3", 2)]
  if each("today's version", "an earlier version") == "today's version" {
    for i, (key, stars) in earned { store_save(tab, key, i, "\{\"harvested\":[20,{stars}]}") }
  } else {
    store_old_saves(tab, earned.map(((key, stars)) => (Text(key), "\{\"stars\":{stars}}")))
  }

  expect tab.texts(css(".stops strong")) == List.filled_by(200, i => "{i + 1}")
  expect [1, 2, 3, 200].map(n => tab.count(css("#stop-{n} .won"))) == [0, 3, 0, 1]
  expect tab.count(css(".stops .won")) == 4
  expect tab.texts(css(".trail-list .total")) == ["4 of 600 stars"]
  tab.click("Knotty 200, 1 star")
  expect tab.count(css("dialog")) == 0 and tab.is_visible("Knotty trail, 200 of 200")
}

test "the keys go through the list from where Continue would, and Escape goes back" {
  tab = open_quietly("/")
  store_old_saves(tab, [("gentle-1", `{"stars":1}`)])
  tab.press_in("Orchards", "enter")
  tab.press_in("See all 200 Tricky orchards", "enter")
  tab.press("escape")
  expect tab.is_focused("See all 200 Tricky orchards")
  tab.press_in("See all 200 Gentle orchards", "enter")
  expect tab.is_focused("Gentle 2, 0 stars")
  steps = [("up", 2), ("end", 200), ("right", 200), ("up", 190), ("left", 189), ("home", 1)]
  for (key, number) in steps[..] + [("down", 11), ("right", 12), ("tab", 13)] {
    tab.press(key)
    expect tab.is_focused(css("#stop-{number}"))
  }

  tab.press("enter")
  expect tab.address() == "/?orchard=gentle-13" and tab.count(css("dialog")) == 0

  // The page's own keys work again at once.
  tab.press("a")
  expect playing.held_spots(tab) == ["A"]
}

test "both dialogs fit a small phone, where a finger can open any orchard" {
  tab = blank_phone(320, 640)
  tab.visit("/")
  tab.tap("Orchards")
  expect not tab.overflows_horizontally(css(".gallery"))
  tab.tap("See all 200 Tricky orchards")
  expect not tab.overflows_horizontally(css(".trail-list"))
  stop = tab.bounding_box("Tricky 177, 0 stars")
  expect stop.width >= 44.0 and stop.height >= 44.0
  tab.tap("Tricky 177, 0 stars")
  expect tab.is_visible("Tricky trail, 177 of 200")
}
