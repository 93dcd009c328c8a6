import test_tabs { css, wait }
import ./playing { choose, crew_counts, held_spots, open_quietly, tally }

with test_tabs

test "an orchard can be played with the keys alone" {
  tab = open_quietly("/")
  for key in ["b", "c", "escape", "a", "d", "e"] { tab.press(key) }
  expect crew_counts(tab) == ["16"]
  for key in ["a", "backspace"] { tab.press(key) }
  expect crew_counts(tab).is_empty()
  for key in ["ctrl+z", "ctrl+z", "ctrl+shift+z", "ctrl+enter"] { tab.press(key) }
  wait(10s)
  expect tally(tab)[0] == "16 of 16 picked"
}

test "a key that's held down chooses its spot once" {
  tab = open_quietly("/")
  key = each("a", "enter", "space")
  tab.focus("Spot A")
  tab.key_down(key)
  tab.key_repeat(key)
  expect held_spots(tab) == ["A"]
}

test "sending up the pickers doesn't also choose the spot that has the focus" {
  tab = open_quietly("/")
  for key in ["a", "d", "e", "e"] { tab.press(key) }
  tab.press_in("Spot B", "ctrl+enter")
  wait(10s)
  expect tally(tab)[0] == "16 of 16 picked"
}

test "letters do nothing while the rules are open" {
  tab = open_quietly("/")
  tab.click("How to play")
  expect tab.count(css("dialog")) == 1
  tab.press("a")
  tab.click("Back to the orchard")
  expect held_spots(tab).is_empty() and tab.count(css("dialog")) == 0
}

test "a letter that's refused doesn't cost the harvest" {
  tab = open_quietly("/")
  for key in ["a", "d", "e", "ctrl+enter"] { tab.press(key) }
  wait(3300ms)
  expect tally(tab)[0] == "16 of 16 picked" and tab.is_visible("Skip")
  tab.press("b")
  wait(10s)
  expect tab.is_visible("Your best: 16")
}

test "Escape aside, a key calls off a harvest just when it takes a foot in hand" {
  ladders = each("ADH GIJ CEF", "ADH")
  key = each("a", "b", "k", "z", "?", "backspace", "ctrl+enter", "ctrl+z", "ctrl+shift+z")
  tab = open_quietly("/?orchard=4")
  choose(tab, ladders)
  tab.reload()  // Now there's nothing to undo.
  tab.press("ctrl+enter")
  tab.press(key)
  wait(10s)
  expect tab.has_text(css(".caption"), "Your best") == held_spots(tab).is_empty()
  expect tab.count(css(".advice.refused")) == 0
}

test "a spot's letter can be typed as the capital that it shows" {
  tab = open_quietly("/")
  tab.press("shift+a")
  expect held_spots(tab) == ["A"]
}

test "every spot of the largest orchard answers to its own letter, in either case" {
  tab = open_quietly("/?orchard=12")
  modifier = each("", "shift+")
  for letter in tab.texts(css(".spot")) {
    tab.press("{modifier}{letter.lower_ascii()}")
    expect held_spots(tab) == [letter]
    tab.press("escape")
  }
}
