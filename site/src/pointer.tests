import test_tabs { BrowserTab, css, open_tab }
import ./playing { advice, blank_phone, choose, drawn_feet, held_spots }

with test_tabs

fn point_at(tab: BrowserTab, x: F64, y: F64) { tab.point_at(css(".board"), x * 100.0, y * 100.0) }

test "a ladder is stretched by clicks or drags, and a foot is dragged to move it" {
  tab = open_tab("/")
  tab.drag("Spot A", "Spot D")
  expect held_spots(tab) == ["A", "D"]
  tab.hover("Spot E")
  expect tab.count(css(".in-reach")) == 16 and tab.count(css(".ladder")) == 0
  tab.click("Spot B")
  expect drawn_feet(tab) == "600,100 1000,200 200,700"
  tab.drag("Spot B", "Spot E")
  expect drawn_feet(tab) == "600,100 1000,700 200,700"
}

test "a foot that's dropped on a molehill springs back, and a click inside selects the ladder" {
  tab = open_tab("/")
  choose(tab, "ADE")
  point_at(tab, 10.0, 7.0)
  tab.pointer_down()
  point_at(tab, 11.0, 5.0)
  expect tab.count(css(".ladder.lifted")) == 1
  tab.pointer_up()
  expect held_spots(tab).is_empty() and drawn_feet(tab) == "600,100 1000,700 200,700"

  for (x, selected) in [(6.5, 1), (0.5, 0)] {
    point_at(tab, x, 4.5)
    tab.pointer_down()
    tab.pointer_up()
    expect tab.count(css(".ladder.selected")) == selected
  }
}

test "on a phone, a second finger or an interrupted drag moves nothing" {
  tab = blank_phone(390, 800)
  tab.visit("/")
  for spot in ["Spot A", "Spot D", "Spot E"] { tab.tap(spot) }
  tab.finger_down(css(".board"), 1000.0, 700.0)
  tab.finger_down(css(".board"), 1000.0, 200.0, finger: 2)
  tab.finger_up(finger: 2)
  expect held_spots(tab) == ["A", "D"]
  tab.finger_move(css(".board"), 1000.0, 200.0)
  tab.cancel_touch()
  expect held_spots(tab).is_empty() and drawn_feet(tab) == "600,100 1000,700 200,700"
}

test "the board still works after the orchard changes under a finger" {
  tab = blank_phone(390, 800)
  tab.visit("/")
  tab.click("Orchards")
  tab.click(css(".tile strong", text: "Elbow Room"))
  tab.finger_down(css(".board"), 500.0, 100.0)
  tab.back()
  tab.finger_move(css(".board"), 500.0, -300.0)
  tab.finger_up()
  tab.tap("Spot D")
  expect held_spots(tab) == ["D"]
}

test "Escape in the middle of a press leaves the release with nothing to do" {
  tab = open_tab("/")
  choose(tab, each("", "AD"))
  point_at(tab, 10.0, 7.0)
  tab.pointer_down()
  tab.press("escape")
  point_at(tab, 10.0, 2.0)
  tab.pointer_up()
  expect advice(tab) == "Choose three lettered stones to stand Hazel's ladder under the fruit."
}

test "a foot can't go on the grass, and the feet in hand are kept" {
  tab = open_tab("/")
  tab.click("Spot A")
  point_at(tab, 0.0, 0.0)
  tab.pointer_down()
  tab.pointer_up()
  expect advice(tab) == "The moles have been under there. A foot needs a lettered stone."
  expect held_spots(tab) == ["A"]
}

test "a press on the grass doesn't call off a harvest that began before it ended" {
  tab = open_tab("/")
  choose(tab, "ADE")
  point_at(tab, each(0.5, 6.5), 4.5)
  tab.pointer_down()
  tab.press("ctrl+enter")
  tab.pointer_up()
  expect advice(tab) == "Up they go…"
}
