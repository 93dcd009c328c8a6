import test_tabs { css, wait }
import ./playing { choose, crew_counts, harvest_now, held_spots, open_quietly, stones, tally }
import ./stored { store_old_saves, store_save }

with test_tabs

test "each orchard keeps its own ladders, as Undo and Redo last left them" {
  tab = open_quietly("/?orchard=4")
  choose(tab, "ADH GIJ CEF")
  for button in ["Undo", "Undo", "Redo"] { tab.click(button) }
  tab.reload()
  expect crew_counts(tab) == ["6", "11"]
  tab.click("Clear")
  tab.click("Undo")
  tab.visit("/?orchard=5")
  expect crew_counts(tab).is_empty()
  tab.back()
  expect crew_counts(tab) == ["6", "11"]
}

test "a worse harvest doesn't replace the best, even from another tab that ends later" {
  (better, worse) = (open_quietly("/?orchard=4"), open_quietly("/?orchard=4"))
  choose(better, "ADH GIJ")
  harvest_now(better)
  worse.click("Take down Rowan's ladder")
  worse.click("Send up the pickers")
  wait(10s)
  expect tally(worse)[0] == "6 of 23 picked"
  better.reload()
  expect better.is_visible("Your best: 17") and worse.is_visible("Your best: 17")
  worse.click("Orchards")
  expect worse.is_visible("1 of 36 stars")
}

test "a worse harvest doesn't replace a best that another tab saved while it played" {
  tab = open_quietly("/?orchard=4")
  choose(tab, "ADH")
  tab.click("Send up the pickers")
  store_save(tab, "4", 1, `{"harvested":[17,1]}`)
  wait(10s)
  expect tally(tab)[0] == "6 of 23 picked"
  tab.reload()
  expect tab.is_visible("Your best: 17") and crew_counts(tab) == ["6"]
}

// A page test always hears of a save. test/crossed_saves.py has a real tab that doesn't.
test "a best outlasts a worse harvest that's saved later, by a tab that hadn't heard of it" {
  tab = open_quietly("/?orchard=4")
  choose(tab, "ADH GIJ")
  harvest_now(tab)
  store_save(tab, "4", 9_000_000_000_000, `{"harvested":[6,0]}`)
  tab.reload()
  expect tab.is_visible("Your best: 17")
  tab.click("Orchards")
  expect tab.is_visible("1 of 36 stars")
}

test "a worse harvest doesn't replace a best that an earlier version's tab saved, unheard" {
  tab = open_quietly("/?orchard=4")
  choose(tab, "ADH")
  tab.click("Send up the pickers")
  store_old_saves(tab, [("4", `{"ladders":["ADH","GIJ"],"best":17,"stars":1}`)], is_heard: false)
  wait(10s)
  tab.reload()
  expect tab.is_visible("Your best: 17") and crew_counts(tab) == ["6", "11"]
}

test "an address that names no orchard opens the first that has no star" {
  tab = open_quietly("/")
  choose(tab, "ADE")
  harvest_now(tab)
  tab.reload()
  expect tab.is_visible("First Rung")
  tab.visit(each("/", "/?orchard=99"))
  expect tab.is_visible("Elbow Room") and tab.address() == "/?orchard=2"
}

test "when the whole season has a star, the bare address opens its first orchard" {
  tab = open_quietly("/?orchard=5")
  for number in 1..=12 { store_save(tab, "{number}", number, `{"harvested":[12,1]}`) }
  tab.visit("/")
  expect tab.address() == "/?orchard=1" and tab.title() == "First Rung · Three Legs in the Orchard"
}

test "the game can be played when nothing can be saved" {
  tab = open_quietly("/?orchard=4")
  tab.set_storage_full(true)
  choose(tab, "ADH GIJ")
  expect crew_counts(tab) == ["6", "11"]
}

test "progress that an earlier version saved is read, and kept through the next save" {
  tab = open_quietly("/")
  store_old_saves(tab, [("4", `{"ladders":["AHD","","GIJ"],"best":19,"stars":2}`)])
  choose(tab, "ADE")
  harvest_now(tab)
  tab.visit("/?orchard=4")
  expect crew_counts(tab) == ["6", "11"] and tab.is_visible("Your best: 19")
  tab.click("Orchards")
  expect tab.is_visible("5 of 36 stars")
}

test "a move in a tab that was left open keeps the ladders that were stood in another" {
  (busy, idle) = (open_quietly("/?orchard=4"), open_quietly("/?orchard=4"))
  choose(busy, "ADH GIJ")
  busy.close()
  choose(idle, "CEF")
  idle.reload()
  expect crew_counts(idle) == ["6", "11", "6"]
}

test "a hidden tab follows the move of a tab of any version, and drops the feet in hand" {
  tab = open_quietly("/?orchard=4")
  choose(tab, "CE")
  tab.hide()
  if each("today's version", "an earlier version") == "today's version" {
    choose(open_quietly("/?orchard=4"), "ADH GIJ")
  } else {
    store_old_saves(tab, [("4", `{"ladders":["ADH","GIJ"]}`)])
  }

  tab.show()
  expect crew_counts(tab) == ["6", "11"] and held_spots(tab).is_empty()
}

test "one orchard's damaged record doesn't take the stars of another" {
  tab = open_quietly("/")
  store_old_saves(tab, [("4", `{"best":19,"stars":2}`), ("5", `{"stars":4}`)])
  choose(tab, "ADE")
  tab.reload()
  tab.click("Orchards")
  expect tab.is_visible("2 of 36 stars")

  // The damaged text is kept, for anyone who wants to mend it.
  expect tab.stored(:local, "orchards")?.contains(`"5":{"stars":4}`) == true
}

test "whichever record is damaged, and however, the rest last through a save" {
  damaged = each(0..3)
  damage = each(
    "null",
    "[]",
    `{"best":-1}`,
    `{"best":1e99}`,
    `{"stars":"2"}`,
    `{"ladders":"ADH"}`,
    `{"ladders":[7]}`,
  )
  whole_entries: List<(Text, Text)> = [
    ("2", `{"ladders":["ABD"],"best":12,"stars":1}`),
    ("3", `{"ladders":["ADG"],"best":13,"stars":1}`),
    ("4", `{"ladders":["ADH"],"best":14,"stars":1}`),
  ]

  var entries = copy whole_entries
  entries[damaged].1 = damage
  tab = open_quietly("/")
  store_old_saves(tab, entries)
  tab.reload()
  choose(tab, "ADE")

  kept = tab.stored(:local, "orchards") else panic("the text is still there")
  for i, (key, entry) in whole_entries {
    expect kept.contains("\"{key}\":{entry}") == (i != damaged)
    tab.visit("/?orchard={key}")
    expect tab.is_visible("Your best: {12 + i}") == (i != damaged)
    expect tab.count(css(".ladder")) == Int(i != damaged)
  }
}

test "what the last version saved carries over, even if a link is the first thing to be opened" {
  tab = playing.blank_quiet_tab()
  fifth = `{"ladders":["BDC","EIG",""],"best":11,"stars":1}`
  knotty = `{"ladders":["ELM","","","",""],"best":0,"stars":0}`
  store_old_saves(tab, [("5", fifth), ("knotty-7", knotty)])
  tab.visit("/?orchard=knotty-7&ladder=KQS")
  expect stones(tab) == ["ELM", "KQS", "", "", ""] and tally(tab) == ["12 of 33 in reach"]
  tab.click("Clear")
  tab.reload()
  expect tally(tab) == ["0 of 33 in reach"]

  // This puts back just what the last version had, but it's a move like any other.
  tab.visit("/?orchard=knotty-7&ladder=ELM")
  expect stones(tab) == ["ELM", "", "", "", ""] and not tab.is_disabled("Undo")

  tab.visit("/?orchard=5")
  expect tab.is_visible("Your best: 11") and tally(tab) == ["11 of 21 in reach"]
  tab.click("Orchards")
  expect tab.is_visible("1 of 36 stars")
}

test "an earlier version's best stands until it's beaten, and its text is never changed" {
  old_text = `{"by_key":{"5":{"ladders":["BDC","EIG",""],"best":11,"stars":1}}}`
  tab = playing.blank_quiet_tab()
  tab.store(:local, "orchards", old_text)
  tab.visit("/?orchard=5")
  tab.click("Take down Rowan's ladder")
  harvest_now(tab)
  expect tally(tab)[0] == "9 of 21 picked" and tab.is_visible("Your best: 11")
  choose(tab, "GHK FIJ")
  harvest_now(tab)
  tab.reload()
  expect tally(tab) == ["19 of 21 in reach"] and tab.is_visible("Your best: 19")
  tab.click("Orchards")
  expect tab.is_visible("3 of 36 stars") and tab.stored(:local, "orchards") == old_text
}

test "saved text that can't be read at all is kept, with no message, and play goes on" {
  tab = open_quietly("/?orchard=4")
  tab.store(:local, "orchards", `{"by_key":{"4"`)
  tab.store_file("saves/damaged", `{"orchard_key":"4","ord`.bytes)
  tab.reload()
  choose(tab, "ADH GIJ")
  tab.reload()
  expect crew_counts(tab) == ["6", "11"] and tab.count(test_tabs.role(:alert)) == 0
  expect tab.stored(:local, "orchards") == `{"by_key":{"4"`
  expect tab.stored_file("saves/damaged")?.text() == `{"orchard_key":"4","ord`
}

test "a link that was refused doesn't stand later, when I make room for it" {
  tab = open_quietly("/?orchard=knotty-7")
  choose(tab, "BKQ")
  tab.visit("/?orchard=knotty-7&ladder=KQS")
  tab.reload()
  tab.click("Clear")
  tab.reload()
  expect tally(tab) == ["0 of 33 in reach"]
}
