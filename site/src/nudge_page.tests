// Sending a ladder and opening its link, as the two players see them.
import test_tabs { BrowserTab, css, wait }
import ./copier { Copier }
import ./playing { advice, blank_phone, choose, held_spots, open_quietly, standing_spots, tally }
import ./stored { store_old_saves }

with test_tabs

const origin = "https://page.test"

test "a link stands its ladder, which is saved and earns nothing until the harvest" {
  tab = open_quietly("/?orchard=5&ladder={each("EGI", "gIe")}")
  wait(10s)
  expect standing_spots(tab) == ["EGI", "", ""] and advice(tab) == "A friend sent Hazel's ladder."
  expect tally(tab) == ["2 of 21 in reach"] and tab.address() == "/?orchard=5"
  expect tab.count(css(".target.won")) == 0 and not tab.has_text(css(".caption"), "Your best")
  expect playing.has_earned_nothing()

  tab.reload()
  expect tally(tab) == ["2 of 21 in reach"] and tab.is_disabled("Undo")
  expect advice(tab) == "Choose three lettered stones to stand Rowan's ladder under the fruit."
  playing.harvest_now(tab)
  expect tab.has_text(css(".caption"), "Your best: 2")
}

test "a link goes to the first picker who's waiting, as one move that another tab follows" {
  tab = open_quietly("/?orchard=knotty-7")
  choose(tab, "ELM AHI DJP")
  tab.click("Take down Rowan's ladder")
  other = open_quietly("/?orchard=knotty-7")
  tab.visit("/?orchard=knotty-7&ladder=KQS")
  expect standing_spots(tab) == ["ELM", "KQS", "DJP", "", ""]
  expect advice(tab) == "A friend sent Rowan's ladder."
  expect tally(tab) == ["17 of 33 in reach"] and tally(other) == ["17 of 33 in reach"]

  tab.click("Undo")
  expect tally(tab) == ["12 of 33 in reach"] and tab.is_disabled("Undo")
  tab.click("Redo")
  expect tally(tab) == ["17 of 33 in reach"]
  tab.click("Undo")
  tab.reload()
  expect tally(tab) == ["12 of 33 in reach"] and tally(other) == ["12 of 33 in reach"]
}

test "of two links that are opened in turn, Undo takes down only the last one's ladder" {
  tab = open_quietly("/?orchard=knotty-7")
  choose(tab, "ELM")
  for letters in ["KQS", "DJP"] { tab.visit("/?orchard=knotty-7&ladder={letters}") }
  expect advice(tab) == "A friend sent Olive's ladder." and tally(tab) == ["17 of 33 in reach"]
  tab.click("Undo")
  expect standing_spots(tab) == ["ELM", "KQS", "", "", ""] and tab.is_disabled("Undo")
  expect tally(tab) == ["12 of 33 in reach"]
  tab.reload()
  expect tally(tab) == ["12 of 33 in reach"]
}

fn start_harvest_in_fifth() -> BrowserTab {
  tab = open_quietly("/?orchard=5")
  choose(tab, "BCD EGI")
  tab.click("Send up the pickers")
  wait(1200ms)
  tab
}

test "a harvest carries on when another tab opens a link that's refused" {
  tab = start_harvest_in_fifth()
  linked = open_quietly("/?orchard=5&ladder=FHJ")
  expect advice(linked) == "A friend sent FHJ, but it would tangle with Rowan's ladder."
  expect advice(tab) == "Up they go…"
  wait(10s)
  expect tally(tab)[0] == "11 of 21 picked" and tab.is_visible("Your best: 11")
}

test "a harvest is called off when another tab opens a link whose ladder stands" {
  tab = start_harvest_in_fifth()
  linked = open_quietly("/?orchard=5&ladder=HJL")
  expect advice(linked) == "A friend sent Olive's ladder."
  wait(10s)
  for shown in [tab, linked] {
    expect standing_spots(shown) == ["BCD", "EGI", "HJL"] and tally(shown) == ["11 of 21 in reach"]
    expect shown.texts(css(".caption")) == ["Orchard 5 of 12"]
  }
}

test "when another tab makes room for a refused ladder, it stands only if it's opened again" {
  tab = open_quietly("/?orchard=5")
  choose(tab, "BCD EGI")
  linked = open_quietly("/?orchard=5&ladder=FHJ")
  tab.click("Take down Rowan's ladder")
  for shown in [tab, linked] {
    expect standing_spots(shown) == ["BCD", "", ""] and tally(shown) == ["9 of 21 in reach"]
    expect advice(shown) == "Choose three lettered stones to stand Rowan's ladder under the fruit."
  }

  linked.visit("/?orchard=5&ladder=FHJ")
  expect advice(linked) == "A friend sent Rowan's ladder."
  expect tally(linked) == ["14 of 21 in reach"]
}

test "with every ladder up, the advice spells the one that was sent, unless it's up too" {
  tab = open_quietly("/?orchard=gentle-1")
  choose(tab, "BCK EJN ADG")
  for (letters, sentence) in [
    ("omf", "A friend sent FMO, but every ladder is up."),
    ("NEJ", "You already have that ladder."),
  ] {
    tab.visit("/?orchard=gentle-1&ladder={letters}")
    expect advice(tab) == sentence and tally(tab) == ["19 of 25 in reach"]
    expect standing_spots(tab) == ["BCK", "EJN", "ADG"]
    expect tab.is_disabled("Undo") and tab.address() == "/?orchard=gentle-1"
  }
}

test "letters that aren't three different spots can't be read" {
  tab = open_quietly("/?orchard=5")
  choose(tab, "BCD")
  for letters in ["EG", "EGIJ", "EEG", "EGZ", "EGI7", "EGe", "", "EG%C4%B1", "EG%FF", "EGI%20"] {
    tab.visit("/?orchard=5&ladder={letters}")
    expect advice(tab) == "That link's ladder couldn't be read."
    expect tally(tab) == ["9 of 21 in reach"] and tab.address() == "/?orchard=5"
  }
}

test "a ladder that would break a rule is left down, and mine stay where they are" {
  tab = open_quietly("/?orchard=5")
  choose(tab, "BCD EGI")
  for (letters, sentence) in [
    ("lhg", "A friend sent GHL, but it would share a stone with Rowan's ladder."),
    ("FHJ", "A friend sent FHJ, but it would tangle with Rowan's ladder."),
    ("LKJ", "A friend sent JKL, but those stones are in a line."),
    ("AHL", "A friend sent AHL, but that's too wide to stand."),
  ] {
    tab.visit("/?orchard=5&ladder={letters}")
    expect advice(tab) == sentence and standing_spots(tab) == ["BCD", "EGI", ""]
    expect tab.is_disabled("Undo") and tab.address() == "/?orchard=5"
  }
}

test "a wild orchard takes a ladder, and keeps its grade" {
  tab = open_quietly("/?orchard=wild-3&ladder=BFJ")
  expect tally(tab) == ["6 of 31 in reach"] and tab.texts(css(".grade")) == ["Knotty"]
}

test "an address that names no orchard has its ladder ignored" {
  tab = open_quietly(each("/?orchard=gentle-201&ladder=BCD", "/?ladder=BCD"))
  expect tab.is_visible("Orchard 1 of 12") and tab.address() == "/?orchard=1"
  expect standing_spots(tab) == [""] and standing_spots(open_quietly("/?orchard=1")) == [""]
  expect advice(tab) == "Choose three lettered stones to stand Hazel's ladder under the fruit."
}

test "going Back doesn't send the ladder again, and no other orchard gets it" {
  tab = open_quietly("/?orchard=5&ladder=EGI")
  tab.click("Undo")
  tab.click("Orchards")
  tab.click(css(".tile strong", text: "Plum High"))
  expect standing_spots(tab) == ["", "", ""]
  tab.back()
  expect tab.address() == "/?orchard=5" and standing_spots(tab) == ["", "", ""]
}

test "the ladder arrives even when nothing can be saved" {
  tab = open_quietly("/?orchard=5")
  choose(tab, "BCD")
  tab.set_storage_full(true)
  tab.visit("/?orchard=5&ladder=EGI")
  expect standing_spots(tab) == ["BCD", "EGI", ""]
    and advice(tab) == "A friend sent Rowan's ladder."
}

test "each standing ladder has a button that copies its link" {
  tab = open_quietly("/?orchard=5")
  choose(tab, "BCD IEG")
  tab.click("Copy a link to Rowan's ladder")
  expect tab.copied() == "{origin}/?orchard=5&ladder=EGI" and advice(tab) == "Link copied."
  expect standing_spots(tab) == ["BCD", "EGI", ""] and tab.address() == "/?orchard=5"
  expect not tab.is_visible("Copy a link to Olive's ladder")
  tab.click("Copy a link to Hazel's ladder")
  expect tab.copied() == "{origin}/?orchard=5&ladder=BCD"

  // Copying isn't a move.
  tab.click("Undo")
  expect standing_spots(tab) == ["BCD", "", ""]
  expect advice(tab) == "Choose three lettered stones to stand Rowan's ladder under the fruit."
}

test "a harvest carries on when a link is copied, and ends with its verdict" {
  tab = open_quietly("/?orchard=5")
  choose(tab, "BCD IEG")
  tab.click("Send up the pickers")
  wait(500ms)
  tab.click("Copy a link to Rowan's ladder")
  expect tab.copied() == "{origin}/?orchard=5&ladder=EGI" and advice(tab) == "Link copied."
  if each(true, false) { tab.click("Skip") } else { wait(10s) }
  expect tally(tab)[0] == "11 of 21 picked" and tab.count(css(".target.won")) == 1
  expect advice(tab) == "A fair harvest, and one star. The crew could pick 8 more."

  tab.click("Copy a link to Hazel's ladder")
  expect advice(tab) == "Link copied." and tally(tab)[0] == "11 of 21 picked"
  expect tab.is_visible("Your best: 11")
}

test "with a foot lifted, the link has the spots that the ladder still stands on" {
  tab = open_quietly("/?orchard=5")
  choose(tab, "BCD IEG G")
  tab.click("Copy a link to Rowan's ladder")
  expect tab.copied() == "{origin}/?orchard=5&ladder=EGI" and advice(tab) == "Link copied."
  expect held_spots(tab) == ["E", "I"]
}

test "a friend gets the ladder on the same spots, in every kind of orchard" {
  tab = open_quietly("/?orchard={each("12", "tricky-200", "2027-01-08", "wild-4294967295")}&a=b#c")
  for _ in 0..2 { playing.follow_hint(tab) }
  tab.click("Copy a link to Rowan's ladder")
  address = tab.copied()?.strip_prefix(origin) else panic("the link is to this site")
  friend = test_tabs.open_tab(address, browser: "friend")
  expect friend.texts(css(".caption")) == tab.texts(css(".caption"))
  expect standing_spots(friend)[0] == standing_spots(tab)[1] and friend.count(css(".ladder")) == 1
}

type RefusingCopier {}

RefusingCopier is Copier {
  fn write(self, _text: Str) -> Copier.write { :refused }
}

test "the link is shown if the browser won't copy it" with Copier = RefusingCopier {} {
  tab = open_quietly("/?orchard=5")
  choose(tab, "BCD IEG")
  if each(false, true) { tab.click("Send up the pickers") }
  tab.click("Copy a link to Rowan's ladder")
  expect advice(tab) == "Copy this link: {origin}/?orchard=5&ladder=EGI"
}

test "a mouse that's resting on a spot doesn't hide the answer" {
  tab = open_quietly("/?orchard=5")
  choose(tab, "BCD EI")
  tab.focus("Copy a link to Hazel's ladder")
  tab.point_at(css(".board"), 1100.0, 400.0)  // That's spot H.
  expect advice(tab).starts_with("Too wide.")
  tab.press("enter")
  expect advice(tab) == "Link copied."
}

test "on a small phone, a finger can copy the last picker's link and see the answer" {
  set_time_limit(120s)
  (width, height) = each((320, 568), (568, 320), (667, 375))
  tab = blank_phone(width, height)
  store_old_saves(tab, [("knotty-200", `{"ladders":["DEJ","AHN","LPQ","BFK"]}`)])
  tab.visit("/?orchard=knotty-200&ladder=MRT")
  tab.tap("Copy a link to Ivy's ladder")
  expect tab.copied() == "{origin}/?orchard=knotty-200&ladder=MRT" and advice(tab) == "Link copied."
  answer = tab.bounding_box(css(".advice p"))
  expect answer.y >= 0.0 and answer.y + answer.height <= F64(height)
  expect not tab.overflows_horizontally(css("html"))
}
