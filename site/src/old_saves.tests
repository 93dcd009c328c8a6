import test_tabs { css, wait }
import ./playing { choose, crew_counts, harvest_now, open_quietly, standing_spots, tally }
import ./stored { store_old_saves }

with test_tabs

fn with_ladders(key: Str, ladders: List<Text>) -> OldSaves {
  OldSaves { by_key: Map.of([ladders], kept => (Text(key), Entry { ladders: kept })) }
}

test "an earlier version's ladders give way to a move, unless it has saved others since" {
  move = Move { ladders: [""], old_ladders: ["ELM"] }
  var todays = Map<Text, Save>()
  todays["a"] = Save { orchard_key: "knotty-7", order: 1, deed: :moved(move) }
  knotty_7 = Puzzle.trail(:knotty, 7)
  expect with_ladders("knotty-7", ["ELM"]).newest_ladders(todays, knotty_7) == [""]
  expect OldSaves().newest_ladders(todays, knotty_7) == [""]
  expect with_ladders("knotty-7", ["ELM", "AHI"]).newest_ladders(todays, knotty_7) == ["ELM", "AHI"]
  expect with_ladders("2", ["ABD"]).newest_ladders(todays, :numbered(2)) == ["ABD"]
}

test "a worse harvest doesn't replace a best that an earlier version's tab saved, unheard" {
  tab = open_quietly("/?orchard=4")
  choose(tab, "ADH")
  tab.click("Send up the pickers")
  store_old_saves(tab, [("4", `{"ladders":["ADH","GIJ"],"best":17,"stars":1}`)], is_heard: false)
  wait(10s)
  tab.reload()
  expect tab.is_visible("Your best: 17") and crew_counts(tab) == ["6", "11"]
}

test "progress that an earlier version saved is read, and kept through the next save" {
  tab = open_quietly("/")
  store_old_saves(tab, [("4", `{"ladders":["AHD","","GIJ"],"best":19,"stars":2}`)])
  choose(tab, "ADE")
  harvest_now(tab)
  tab.visit("/?orchard=4")
  expect crew_counts(tab) == ["6", "11"] and tab.is_visible("Your best: 19")
  tab.click("Orchards")
  expect tab.is_visible("5 of 36 stars")
}

test "one orchard's damaged entry doesn't take the stars of another" {
  tab = open_quietly("/")
  store_old_saves(tab, [("4", `{"best":19,"stars":2}`), ("5", `{"stars":4}`)])
  choose(tab, "ADE")
  tab.reload()
  tab.click("Orchards")
  expect tab.is_visible("2 of 36 stars")

  // The damaged text is kept, for anyone who wants to mend it.
  expect tab.stored(:local, "orchards")?.contains(`"5":{"stars":4}`) == true
}

test "whichever entry is damaged, and however, the rest last through a save" {
  damaged = each(0..3)
  damage = each(
    "null",
    "[]",
    `{"best":-1}`,
    `{"best":1e99}`,
    `{"stars":"2"}`,
    `{"ladders":"ADH"}`,
    `{"ladders":[7]}`,
  )
  whole_entries: List<(Text, Text)> = [
    ("2", `{"ladders":["ABD"],"best":12,"stars":1}`),
    ("3", `{"ladders":["ADG"],"best":13,"stars":1}`),
    ("4", `{"ladders":["ADH"],"best":14,"stars":1}`),
  ]

  var entries = copy whole_entries
  entries[damaged].1 = damage
  tab = open_quietly("/")
  store_old_saves(tab, entries)
  tab.reload()
  choose(tab, "ADE")

  kept = tab.stored(:local, "orchards") else panic("the text is still there")
  for i, (key, entry) in whole_entries {
    expect kept.contains("\"{key}\":{entry}") == (i != damaged)
    tab.visit("/?orchard={key}")
    expect tab.is_visible("Your best: {12 + i}") == (i != damaged)
    expect tab.count(css(".ladder")) == Int(i != damaged)
  }
}

test "what the last version saved carries over, even if a link is the first thing to be opened" {
  tab = playing.blank_quiet_tab()
  fifth = `{"ladders":["BDC","EIG",""],"best":11,"stars":1}`
  knotty = `{"ladders":["ELM","","","",""],"best":0,"stars":0}`
  store_old_saves(tab, [("5", fifth), ("knotty-7", knotty)])
  tab.visit("/?orchard=knotty-7&ladder=KQS")
  expect standing_spots(tab) == ["ELM", "KQS", "", "", ""] and tally(tab) == ["12 of 33 in reach"]
  tab.click("Clear")
  tab.reload()
  expect tally(tab) == ["0 of 33 in reach"]

  // This puts back just what the last version had, but it's a move like any other.
  tab.visit("/?orchard=knotty-7&ladder=ELM")
  expect standing_spots(tab) == ["ELM", "", "", "", ""] and not tab.is_disabled("Undo")

  tab.visit("/?orchard=5")
  expect tab.is_visible("Your best: 11") and tally(tab) == ["11 of 21 in reach"]
  tab.click("Orchards")
  expect tab.is_visible("1 of 36 stars")
}

test "an earlier version's best stands until it's beaten, and its text is never changed" {
  old_text = `{"by_key":{"5":{"ladders":["BDC","EIG",""],"best":11,"stars":1}}}`
  tab = playing.blank_quiet_tab()
  tab.store(:local, "orchards", old_text)
  tab.visit("/?orchard=5")
  tab.click("Take down Rowan's ladder")
  harvest_now(tab)
  expect tally(tab)[0] == "9 of 21 picked" and tab.is_visible("Your best: 11")
  choose(tab, "GHK FIJ")
  harvest_now(tab)
  tab.reload()
  expect tally(tab) == ["19 of 21 in reach"] and tab.is_visible("Your best: 19")
  tab.click("Orchards")
  expect tab.is_visible("3 of 36 stars") and tab.stored(:local, "orchards") == old_text
}
