import test_tabs { css, open_tab }

with test_tabs

test "the first orchard is drawn as its map has it" {
  tab = open_tab("/")
  expect tab.texts(css(".spot")) == ["A", "B", "C", "D", "E"]
  expect tab.attribute("Spot B", "transform") == "translate(1000,200)"
  expect tab.count(css(".fruit .skin-apple")) == 16 and tab.count(css(".molehill")) == 7
}

test "sound stays off once it's turned off" {
  tab = open_tab("/")
  expect tab.attribute("Sound", "aria-pressed") == "true"
  tab.click("Sound")
  tab.reload()
  expect tab.attribute("Sound", "aria-pressed") == "false"
}
