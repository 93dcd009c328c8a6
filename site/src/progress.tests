import test_tabs { css, wait }
import ./playing { choose, crew_counts, harvest_now, held_spots, open_quietly, tally }
import ./stored { store_old_saves, store_save }

with test_tabs

test "each orchard keeps its own ladders, as Undo and Redo last left them" {
  tab = open_quietly("/?orchard=4")
  choose(tab, "ADH GIJ CEF")
  for button in ["Undo", "Undo", "Redo"] { tab.click(button) }
  tab.reload()
  expect crew_counts(tab) == ["6", "11"]
  tab.click("Clear")
  tab.click("Undo")
  tab.visit("/?orchard=5")
  expect crew_counts(tab).is_empty()
  tab.back()
  expect crew_counts(tab) == ["6", "11"]
}

test "a worse harvest doesn't replace the best, even from another tab that ends later" {
  (better, worse) = (open_quietly("/?orchard=4"), open_quietly("/?orchard=4"))
  choose(better, "ADH GIJ")
  harvest_now(better)
  worse.click("Take down Rowan's ladder")
  worse.click("Send up the pickers")
  wait(10s)
  expect tally(worse)[0] == "6 of 23 picked"
  better.reload()
  expect better.is_visible("Your best: 17") and worse.is_visible("Your best: 17")
  worse.click("Orchards")
  expect worse.is_visible("1 of 36 stars")
}

test "a worse harvest doesn't replace a best that another tab saved while it played" {
  tab = open_quietly("/?orchard=4")
  choose(tab, "ADH")
  tab.click("Send up the pickers")
  store_save(tab, "4", 1, `{"harvested":[17,1]}`)
  wait(10s)
  expect tally(tab)[0] == "6 of 23 picked"
  tab.reload()
  expect tab.is_visible("Your best: 17") and crew_counts(tab) == ["6"]
}

// A page test always hears of a save. test/crossed_saves.py has a real tab that doesn't.
test "a best outlasts a worse harvest that's saved later, by a tab that hadn't heard of it" {
  tab = open_quietly("/?orchard=4")
  choose(tab, "ADH GIJ")
  harvest_now(tab)
  store_save(tab, "4", 9_000_000_000_000, `{"harvested":[6,0]}`)
  tab.reload()
  expect tab.is_visible("Your best: 17")
  tab.click("Orchards")
  expect tab.is_visible("1 of 36 stars")
}

test "an address that names no orchard opens the first that has no star" {
  tab = open_quietly("/")
  choose(tab, "ADE")
  harvest_now(tab)
  tab.reload()
  expect tab.is_visible("First Rung")
  tab.visit(each("/", "/?orchard=99"))
  expect tab.is_visible("Elbow Room") and tab.address() == "/?orchard=2"
}

test "when the whole season has a star, the bare address opens its first orchard" {
  tab = open_quietly("/?orchard=5")
  for number in 1..=12 { store_save(tab, "{number}", number, `{"harvested":[12,1]}`) }
  tab.visit("/")
  expect tab.address() == "/?orchard=1" and tab.title() == "First Rung · Three Legs in the Orchard"
}

test "the game can be played when nothing can be saved" {
  tab = open_quietly("/?orchard=4")
  tab.set_storage_full(true)
  choose(tab, "ADH GIJ")
  expect crew_counts(tab) == ["6", "11"]
}

test "a move in a tab that was left open keeps the ladders that were stood in another" {
  (busy, idle) = (open_quietly("/?orchard=4"), open_quietly("/?orchard=4"))
  choose(busy, "ADH GIJ")
  busy.close()
  choose(idle, "CEF")
  idle.reload()
  expect crew_counts(idle) == ["6", "11", "6"]
}

test "a hidden tab follows the move of a tab of any version, and drops the feet in hand" {
  tab = open_quietly("/?orchard=4")
  choose(tab, "CE")
  tab.hide()
  if each("today's version", "an earlier version") == "today's version" {
    choose(open_quietly("/?orchard=4"), "ADH GIJ")
  } else {
    store_old_saves(tab, [("4", `{"ladders":["ADH","GIJ"]}`)])
  }

  tab.show()
  expect crew_counts(tab) == ["6", "11"] and held_spots(tab).is_empty()
}

test "saved text that can't be read at all is kept, with no message, and play goes on" {
  tab = open_quietly("/?orchard=4")
  tab.store(:local, "orchards", `{"by_key":{"4"`)
  tab.store_file("saves/damaged", `{"orchard_key":"4","ord`.bytes)
  tab.reload()
  choose(tab, "ADH GIJ")
  tab.reload()
  expect crew_counts(tab) == ["6", "11"] and tab.count(test_tabs.role(:alert)) == 0
  expect tab.stored(:local, "orchards") == `{"by_key":{"4"`
  expect tab.stored_file("saves/damaged")?.text() == `{"orchard_key":"4","ord`
}

test "a link that was refused doesn't stand later, when I make room for it" {
  tab = open_quietly("/?orchard=knotty-7")
  choose(tab, "BKQ")
  tab.visit("/?orchard=knotty-7&ladder=KQS")
  tab.reload()
  tab.click("Clear")
  tab.reload()
  expect tally(tab) == ["0 of 33 in reach"]
}
