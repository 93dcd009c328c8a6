// Puts saves in a tab's storage, as another tab would. They're spelled out by hand, so that a test
// fails if the page stops reading what players have saved.
import test_tabs { BrowserTab }

// The one text that earlier versions saved. Each entry is an orchard's key and its JSON.
pub fn store_old_saves(tab: BrowserTab, entries: [(Text, Text)], is_heard: Bool = true) {
  members = entries.map(((key, entry)) => "\"{key}\":{entry}").join(",")
  tab.store(:local, "orchards", "\{\"by_key\":\{{members}}}", is_heard: is_heard)
}
