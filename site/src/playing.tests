// Steps and questions that the page tests share.
import test_tabs { BrowserTab, css, open_blank_tab }

// The sound is off, since a note would move the test to Chromium, which is slower.
pub fn blank_quiet_tab() -> BrowserTab {
  tab = open_blank_tab()
  tab.store(:local, "sound", "false")
  tab
}

pub fn open_quietly(address: Str) -> BrowserTab {
  tab = blank_quiet_tab()
  tab.visit(address)
  tab
}

// A touch screen has to be there before the page is, so this has yet to visit one.
pub fn blank_phone(width: Int, height: Int) -> BrowserTab {
  tab = open_blank_tab()
  tab.add_touch_screen()
  tab.resize(width, height)
  tab
}

// Chooses each of these spots with the keyboard. Spaces only make the ladders easier to read.
pub fn choose(tab: BrowserTab, letters: Str) {
  for letter in letters.replace(" ", "").chars { tab.press_in("Spot {letter}", "enter") }
}

// The corners of the one ladder that's drawn.
pub fn drawn_feet(tab: BrowserTab) -> Text? { tab.attribute(css(".ladder .footprint"), "points") }

// The letters under each picker's feet on the board, or "" for one who's waiting.
pub fn standing_spots(tab: BrowserTab) -> List<Text> {
  List.filled_by(tab.count(css(".crew li")), i => tab.texts(css(".spot.taken.shirt-{i}")).join(""))
}

pub fn held_spots(tab: BrowserTab) -> List<Text> { tab.texts(css(".spot[aria-pressed=true]")) }

pub fn advice(tab: BrowserTab) -> Text { tab.texts(css(".advice p")).join("") }

pub fn crew_counts(tab: BrowserTab) -> List<Text> { tab.texts(css(".crew .count b")) }

pub fn tally(tab: BrowserTab) -> List<Text> { tab.texts(css(".tally > span")) }

// Asks for a hint until it names the third foot, and stands that ladder.
pub fn follow_hint(tab: BrowserTab) {
  tab.click("Hint")
  tab.click("Hint")
  choose(tab, advice(tab).replace("The third foot goes on ", "").replace(".", ""))
}

pub fn harvest_now(tab: BrowserTab) {
  tab.click("Send up the pickers")
  tab.click("Skip")
}

// Whether a new tab finds no best in orchard 5, and no star.
pub fn has_earned_nothing() -> Bool {
  tab = open_quietly("/?orchard=5")
  caption = tab.texts(css(".caption"))
  tab.click("Orchards")
  caption == ["Orchard 5 of 12"] and tab.is_visible("0 of 36 stars")
}
