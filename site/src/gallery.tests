import test_tabs { css, wait }
import ./playing { choose, harvest_now, open_quietly }

with test_tabs

test "the gallery shows the stars that have been earned, and opens an orchard" {
  tab = open_quietly("/")
  choose(tab, "ADE")
  harvest_now(tab)
  tab.click("Orchards")
  tab.click(css(".tile strong", text: "Plum High"))
  expect tab.count(css("dialog")) == 0 and tab.is_visible("Orchard 4 of 12")
  choose(tab, "ADH GIJ")
  harvest_now(tab)
  tab.click("Orchards")
  expect tab.is_visible("4 of 36 stars")
  expect [1, 2, 3, 4].map(n => tab.count(css("a[href$='={n}'] .won"))) == [3, 0, 0, 1]
}

test "a harvest that's left in the middle isn't credited to the next orchard" {
  tab = open_quietly("/")
  choose(tab, "ADE")
  tab.click("Send up the pickers")
  tab.click("Orchards")
  tab.click(css(".tile strong", text: "Elbow Room"))
  wait(10s)
  tab.click("Orchards")
  expect tab.is_visible("0 of 36 stars")
}

test "the day's orchard changes overnight, and each wild one has its own address" {
  (tile, heading) =
    each(("Orchard of the Day", "Orchard of the Day"), ("Grow a wild one", "A Wild Orchard"))
  tab = open_quietly("/")
  var addresses = Set<Text>()
  for _ in 0..2 {
    tab.click("Orchards")
    tab.click(css(".tile strong", text: tile))
    expect tab.texts(css("h2")) == [heading]
    addresses.add(tab.address())
    wait(24h)
  }

  expect addresses.size == 2
}
