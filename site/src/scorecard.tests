import test_tabs { css, role, wait }
import ./playing { advice, choose, crew_counts, harvest_now, held_spots, open_quietly, tally }

with test_tabs

test "the pickers climb, fill their baskets and reveal the harvest" {
  tab = open_quietly("/?orchard=5")
  expect tab.is_disabled("Send up the pickers") and tally(tab) == ["0 of 21 in reach"]
  expect tab.texts(css(".target")) == ["10", "16", "19"]
  choose(tab, "BCD")
  tab.click("Send up the pickers")
  expect tab.count(css(".picker.up")) == 1 and tally(tab)[0] == "0 of 21 picked"
  wait(1500ms)
  expect 0 < tab.count(css(".gathered")) < 9
  wait(5s)
  expect tally(tab) == ["9 of 21 picked", "42% of the crop"]
  expect tab.attribute(css(".filled"), "style")?.contains("42%") == true
  expect tab.attribute(role(:img, "3 stars for 19 fruit"), "style")?.contains("90%") == true
  expect tab.count(css(".gathered .skin-apple")) == 9 and tab.count(css(".gathered")) == 9
  expect advice(tab) == "Thin pickings, and no star yet. The crew could pick 10 more."
}

test "the fruit in reach is totaled while planning, and earns nothing yet" {
  tab = open_quietly("/?orchard=5")
  choose(tab, "BCD EGI HJL")
  expect crew_counts(tab) == ["9", "2", "0"] and tally(tab) == ["11 of 21 in reach"]
  expect tab.count(css(".target.won")) == 0 and playing.has_earned_nothing()
  tab.click("Take down Rowan's ladder")
  expect tally(tab) == ["9 of 21 in reach"]
  tab.click("Undo")
  expect tally(tab) == ["11 of 21 in reach"]
}

test "stars go by the best harvest that's possible" {
  (orchard, ladders, picked, stars, verdict) = each(
    (4, "ADH GIJ", "17 of 23 picked", 1, "A fair harvest"),
    (12, "JPS FIO AEH CDL", "32 of 43 picked", 2, "A fine harvest"),
    (5, "BCD GHK FIJ", "19 of 21 picked", 3, "A perfect harvest"),
  )
  tab = open_quietly("/?orchard={orchard}")
  choose(tab, ladders)
  harvest_now(tab)
  expect tally(tab)[0] == picked and tab.count(css(".target.won")) == stars
  expect advice(tab).starts_with(verdict)
  expect tab.is_focused(if stars == 3 { "Next orchard" } else { "Move the ladders" })
}

test "changing a ladder in the middle of a harvest calls it off" {
  tab = open_quietly("/?orchard=4")
  choose(tab, "ADH GIJ")
  tab.click("Send up the pickers")
  wait(2s)
  (control, in_reach) =
    each(("Undo", 6), ("Clear", 0), ("Take down Rowan's ladder", 6), ("Spot A", 17))
  tab.press_in(control, "enter")
  wait(10s)
  expect tally(tab) == ["{in_reach} of 23 in reach"] and tab.count(css(".gathered")) == 0
}

test "a lifted foot is put back for the harvest, and a second harvest counts afresh" {
  tab = open_quietly("/")
  choose(tab, "ADE E")
  harvest_now(tab)
  expect held_spots(tab).is_empty()
  tab.click("Move the ladders")
  harvest_now(tab)
  expect tally(tab) == ["16 of 16 picked", "100% of the crop"]
}

test "the next orchard starts with no ladders, and nothing to undo" {
  tab = open_quietly("/")
  choose(tab, "ADE")
  harvest_now(tab)
  tab.click("Next orchard")
  expect tab.is_visible("Elbow Room") and tally(tab) == ["0 of 20 in reach"]
  expect crew_counts(tab).is_empty() and tab.is_disabled("Undo")
}
