import test_tabs { css, wait }
import ./playing { choose, harvest_now, open_quietly, standing_spots }

with test_tabs

test "with two feet down, each spot shows how high a ladder on it would stand" {
  tab = open_quietly("/?orchard=3")
  choose(tab, "AD")
  expect tab.texts(css(".spot:has(.reaches-pear)")) == ["C", "F", "G"]
  expect tab.texts(css(".spot:has(.reaches-apple)")) == ["B", "E", "H", "I"]
  choose(tab, "G B")
  expect tab.texts(css(".spot.ruled-out")) == ["A", "D", "G"]
}

test "fruit over a ladder is marked as in reach or too high" {
  tab = open_quietly("/?orchard=3")
  choose(tab, "AGI")
  expect tab.count(css(".ladder .reaches-apple")) == 1 and tab.count(css(".too-high")) == 6
  expect tab.attribute(css(".fruit:has(.in-reach)"), "aria-label") == "apple, 7 across, 6 down"
}

test "fruit hangs on its point of the grid, and then lands in its own picker's basket" {
  tab = open_quietly("/?orchard=4")
  tab.set_reduced_motion(true)
  pear = css("[aria-label='pear, 9 across, 1 down']")
  expect tab.attribute(pear, "style")?.contains("900px 100px") == true

  choose(tab, "ADH GIJ")
  harvest_now(tab)
  wait(1s)
  gathered = tab.bounding_boxes(css(".gathered"))
  baskets = tab.bounding_boxes(css(".basket"))
  expect baskets.map(basket => gathered.count(fruit => fruit.overlaps(basket))) == [6, 11]
}

test "a ladder's feet have its picker's color, even after another ladder comes down" {
  tab = open_quietly("/?orchard=5")
  choose(tab, "BCD EGI HJL")
  expect standing_spots(tab) == ["BCD", "EGI", "HJL"]
  expect tab.texts(css(".crew li:has(.shirt-1) strong")) == ["Rowan"]
  tab.click("Take down Rowan's ladder")
  expect standing_spots(tab) == ["BCD", "", "HJL"]
}

test "the plum that's too high for Olive isn't over her basket, and fruit to come keeps its ring" {
  tab = open_quietly("/?orchard=5")
  tab.set_reduced_motion(true)
  choose(tab, "BCD EGI HJL")
  tab.click("Send up the pickers")
  expect tab.count(css(".in-reach")) == 11
  tab.click("Skip")
  wait(1s)
  expect tab.count(css(".in-reach")) == 0 and tab.count(css(".rope.shirt-2")) == 1
  olives = tab.bounding_boxes(css(".basket .wicker"))[2]
  expect not tab.bounding_boxes(css(".fruit")).any(fruit => fruit.overlaps(olives))
}
