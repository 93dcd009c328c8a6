import test_tabs { BrowserTab, css, wait }
import ./playing { choose, crew_counts, follow_hint, harvest_now, open_quietly }
import ./samples
import ./stored { store_old_saves }

with test_tabs

test "the gallery shows the stars that have been earned, and opens an orchard" {
  tab = open_quietly("/")
  choose(tab, "ADE")
  harvest_now(tab)
  tab.click("Orchards")
  tab.click(css(".tile strong", text: "Plum High"))
  expect tab.count(css("dialog")) == 0 and tab.is_visible("Orchard 4 of 12")
  choose(tab, "ADH GIJ")
  harvest_now(tab)
  tab.click("Orchards")
  expect tab.is_visible("4 of 36 stars")
  expect [1, 2, 3, 4].map(n => tab.count(css("a[href$='={n}'] .won"))) == [3, 0, 0, 1]
}

test "a harvest that's left in the middle isn't credited to the next orchard" {
  tab = open_quietly("/")
  choose(tab, "ADE")
  tab.click("Send up the pickers")
  tab.click("Orchards")
  tab.click(css(".tile strong", text: "Elbow Room"))
  wait(10s)
  tab.click("Orchards")
  expect tab.is_visible("0 of 36 stars")
}

test "the day's orchard changes overnight, and each wild one has its own address" {
  (tile, heading) =
    each(("Orchard of the Day", "Orchard of the Day"), ("Grow a wild one", "A Wild Orchard"))
  tab = open_quietly("/")
  var addresses = Set<Text>()
  for _ in 0..2 {
    tab.click("Orchards")
    tab.click(css(".tile strong", text: tile))
    expect tab.texts(css("h2")) == [heading]
    addresses.add(tab.address())
    wait(24h)
  }

  expect addresses.size == 2
}

fn trail_totals(tab: BrowserTab) -> List<Text> { tab.texts(css(".trail p")) }

test "each trail shows its own stars and where to continue, after a reload and in another tab" {
  set_time_limit(120s)
  (tab, other) = (open_quietly("/"), open_quietly("/"))
  other.click("Orchards")
  for number in [1, 3] {
    tab.visit("/?orchard=gentle-{number}")
    for _ in 0..3 { follow_hint(tab) }
    harvest_now(tab)
  }

  tab.visit("/?orchard=gentle-2")
  follow_hint(tab)
  ladder = crew_counts(tab)
  expect ladder.size == 1
  tab.click("Orchards")
  expect trail_totals(tab)[0] == "6 of 600 stars"
  tab.reload()
  tab.click("Orchards")
  for shown in [tab, other] {
    expect trail_totals(shown) == ["6 of 600 stars", "0 of 600 stars", "0 of 600 stars"]
    expect shown.is_visible("0 of 36 stars")
    shown.click(css(".gentle .tile"))
    expect shown.address() == "/?orchard=gentle-2" and crew_counts(shown) == ladder
  }
}

test "Continue pictures and opens the first with no star, or else with fewer than three" {
  (stars_at_40, stars_at_90, total, number) = each((2, 1, 597, 40), (2, 0, 596, 90), (3, 3, 600, 1))
  var stars = List.filled(200, 3)
  (stars[39], stars[89]) = (stars_at_40, stars_at_90)
  tab = open_quietly("/")
  store_old_saves(tab, List.filled_by(200, i => ("tricky-{i + 1}", "\{\"stars\":{stars[i]}}")))
  tab.click("Orchards")
  expect trail_totals(tab) == ["0 of 600 stars", "{total} of 600 stars", "0 of 600 stars"]
  expect tab.texts(css(".trail strong"))
    == ["Continue: Gentle 1", "Continue: Tricky {number}", "Continue: Knotty 1"]

  crop = samples.orchard_at("tricky-{number}").crop
  expect tab.count(css(".tricky .thumbnail circle")) == crop.size
  for fruit in crop[..4] {
    place = "[cx='{fruit.at.x * 100}'][cy='{fruit.at.y * 100}']"
    expect tab.count(css(".tricky .reaches-{fruit.kind.name}{place}")) == 1
  }

  tab.click(css(".tricky .tile"))
  expect tab.address() == "/?orchard=tricky-{number}"
}
