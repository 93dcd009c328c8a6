// Sending a ladder and opening its link, as the two players see them.
import test_tabs { BrowserTab, css, open_blank_tab, wait }
import ./playing { advice, choose, crew_counts, open_quietly, tally }

with test_tabs

// The letters under each picker's feet on the board, or "" for one who's waiting.
fn stones(tab: BrowserTab) -> List<Text> {
  List.filled_by(tab.count(css(".crew li")), i => tab.texts(css(".spot.shirt-{i}")).join(""))
}

test "a link stands its ladder, which is saved and earns nothing until the harvest" {
  tab = open_quietly("/?orchard=5&ladder={each("EGI", "gIe")}")
  wait(10s)
  expect stones(tab) == ["EGI", "", ""] and advice(tab) == "A friend sent Hazel's ladder."
  expect tally(tab) == ["2 of 21 in reach"] and tab.address() == "/?orchard=5"
  expect tab.count(css(".target.won")) == 0 and not tab.has_text(css(".caption"), "Your best")
  expect tab.stored(:local, "orchards")?.contains(`"best":0,"stars":0`) == true

  tab.reload()
  expect tally(tab) == ["2 of 21 in reach"] and tab.is_disabled("Undo")
  expect advice(tab) == "Choose three lettered stones to stand Rowan's ladder under the fruit."
  playing.harvest_now(tab)
  expect tab.has_text(css(".caption"), "Your best: 2")
}

test "it goes to the first picker who's waiting, as one move that another tab follows" {
  tab = open_quietly("/?orchard=knotty-7")
  choose(tab, "ELM AHI DJP")
  tab.click("Take down Rowan's ladder")
  other = open_quietly("/?orchard=knotty-7")
  tab.visit("/?orchard=knotty-7&ladder=KQS")
  expect stones(tab) == ["ELM", "KQS", "DJP", "", ""]
  expect advice(tab) == "A friend sent Rowan's ladder."
  expect tally(tab) == ["17 of 33 in reach"] and tally(other) == ["17 of 33 in reach"]

  tab.click("Undo")
  expect tally(tab) == ["12 of 33 in reach"] and tab.is_disabled("Undo")
  tab.click("Redo")
  expect tally(tab) == ["17 of 33 in reach"]
  tab.click("Undo")
  tab.reload()
  expect tally(tab) == ["12 of 33 in reach"] and tally(other) == ["12 of 33 in reach"]
}

test "with every ladder up, the advice spells the one that was sent, unless it's up too" {
  tab = open_quietly("/?orchard=gentle-1")
  choose(tab, "BCK EJN ADG")
  for (letters, sentence) in [
    ("omf", "A friend sent FMO, but every ladder is up."),
    ("NEJ", "You already have that ladder."),
  ] {
    tab.visit("/?orchard=gentle-1&ladder={letters}")
    expect advice(tab) == sentence and tally(tab) == ["19 of 25 in reach"]
    expect stones(tab) == ["BCK", "EJN", "ADG"]
    expect tab.is_disabled("Undo") and tab.address() == "/?orchard=gentle-1"
  }
}

test "letters that aren't three different stones can't be read" {
  tab = open_quietly("/?orchard=5")
  choose(tab, "BCD")
  for letters in ["EG", "EGIJ", "EEG", "EGZ", "EGI7", "EGe", "", "EG%C4%B1", "EG%FF", "EGI%20"] {
    tab.visit("/?orchard=5&ladder={letters}")
    expect advice(tab) == "That link's ladder couldn't be read."
    expect tally(tab) == ["9 of 21 in reach"] and tab.address() == "/?orchard=5"
  }
}

test "a ladder that would break a rule is left down, and mine stay where they are" {
  tab = open_quietly("/?orchard=5")
  choose(tab, "BCD EGI")
  for (letters, sentence) in [
    ("lhg", "A friend sent GHL, but it would share a stone with Rowan's ladder."),
    ("FHJ", "A friend sent FHJ, but it would tangle with Rowan's ladder."),
    ("LKJ", "A friend sent JKL, but those stones are in a line."),
    ("AHL", "A friend sent AHL, but that's too wide to stand."),
  ] {
    tab.visit("/?orchard=5&ladder={letters}")
    expect advice(tab) == sentence and stones(tab) == ["BCD", "EGI", ""]
    expect tab.is_disabled("Undo") and tab.address() == "/?orchard=5"
  }
}

test "a wild orchard takes a ladder, and keeps its grade" {
  tab = open_quietly("/?orchard=wild-3&ladder=BFJ")
  expect tally(tab) == ["6 of 31 in reach"] and tab.texts(css(".grade")) == ["Knotty"]
}

test "an address that names no orchard has its ladder ignored" {
  tab = open_quietly(each("/?orchard=gentle-201&ladder=BCD", "/?ladder=BCD"))
  expect tab.is_visible("Orchard 1 of 12") and tab.address() == "/?orchard=1"
  expect stones(tab) == [""] and tab.stored(:local, "orchards") is none
  expect advice(tab) == "Choose three lettered stones to stand Hazel's ladder under the fruit."
}

test "going Back doesn't send the ladder again, and no other orchard gets it" {
  tab = open_quietly("/?orchard=5&ladder=EGI")
  tab.click("Undo")
  tab.click("Orchards")
  tab.click(css(".tile strong", text: "Plum High"))
  expect stones(tab) == ["", "", ""]
  tab.back()
  expect tab.address() == "/?orchard=5" and stones(tab) == ["", "", ""]
}

test "the ladder arrives even when nothing can be saved" {
  tab = open_quietly("/?orchard=5")
  choose(tab, "BCD")
  tab.set_storage_full(true)
  tab.visit("/?orchard=5&ladder=EGI")
  expect stones(tab) == ["BCD", "EGI", ""] and advice(tab) == "A friend sent Rowan's ladder."
}
