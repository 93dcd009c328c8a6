import test_tabs { css, open_tab, wait }
import ./playing { choose, open_quietly, tally }

with test_tabs

test "the first orchard is drawn as its map has it" {
  tab = open_tab("/")
  expect tab.texts(css(".spot")) == ["A", "B", "C", "D", "E"]
  expect tab.attribute("Spot B", "transform") == "translate(1000,200)"
  expect tab.count(css(".fruit .skin-apple")) == 16 and tab.count(css(".molehill")) == 7
}

test "sound stays off once it's turned off" {
  tab = open_tab("/")
  expect tab.attribute("Sound", "aria-pressed") == "true"
  tab.click("Sound")
  tab.reload()
  expect tab.attribute("Sound", "aria-pressed") == "false"
}

test "a whole harvest plays out with the sound on, and fits a small phone" {
  tab = open_tab("/?orchard=12")
  tab.resize(320, 640)
  choose(tab, "MNR")
  tab.click("Send up the pickers")
  wait(3s)
  expect tally(tab) == ["4 of 43 picked", "9% of the crop"] and tab.is_visible("Next orchard")
  expect not tab.overflows_horizontally(css("html"))
}

test "random use never breaks the page" {
  set_time_limit(120s)
  tab = open_quietly("/?orchard={each(1, 4)}")
  choose(tab, "ADE")
  tab.run_random_steps(80)
}

test "a daily or wild orchard shows its grade beside its caption, and the season shows none" {
  (key, caption) = each(
    ("wild-4", "Seed 4, Gentle"),
    ("2027-01-08", "2027-01-08, Tricky"),
    ("wild-3", "Seed 3, Knotty"),
    ("5", "Orchard 5 of 12"),
  )
  tab = open_quietly("/?orchard={key}")
  expect tab.texts(css(".caption > *")).join(", ") == caption
}

test "How to play explains each grade, and how to send a ladder" {
  tab = open_quietly("/")
  tab.click("How to play")
  expect tab.texts(css(".grades b")) == ["Gentle:", "Tricky:", "Knotty:"]
  expect tab.has_text(css("dialog"), "press the link button in a ladder's row")
}

test "on a phone that's on its side, the advice and the whole board show together" {
  set_time_limit(120s)
  (width, height) = each((844, 390), (667, 375), (932, 430))
  tab = open_quietly("/?orchard=5")
  tab.resize(width, height)
  choose(tab, "BCD EGI HJ")
  tab.click("Spot L")
  tab.click("Hint")
  expect playing.advice(tab) == "A perfect harvest needs a ladder moved. Start with Rowan's."
  for part in [css(".top"), css(".board"), css(".advice p"), "Take it down", "Hint"] {
    box = tab.bounding_box(part)
    expect box.x >= 0.0 and box.x + box.width <= F64(width)
    expect box.y >= 0.0 and box.y + box.height <= F64(height)
  }

  board = tab.bounding_box(css(".board"))
  expect not board.overlaps(tab.bounding_box(css(".advice"))) and board.height >= 250.0
}

test "the board is as wide as each layout lets it be" {
  set_time_limit(120s)
  (width, height, board_width) =
    each((1280, 800, 824), (390, 800, 370), (844, 390, 435), (568, 320, 320), (400, 240, 306))
  tab = if width < 1000 { playing.blank_phone(width, height) } else { test_tabs.open_blank_tab() }
  tab.resize(width, height)
  tab.visit("/?orchard=5")
  expect (tab.bounding_box(css(".board")).width.round() - F64(board_width)).abs() <= 1.0
}
