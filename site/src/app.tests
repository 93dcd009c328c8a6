import test_tabs { css, open_tab }

with test_tabs

test "the first orchard is drawn as its map has it" {
  tab = open_tab("/")
  expect tab.texts(css(".spot")) == ["A", "B", "C", "D", "E"]
  expect tab.attribute("Spot B", "transform") == "translate(1000,200)"
  expect tab.count(css(".fruit .skin-apple")) == 16 and tab.count(css(".molehill")) == 7
}
