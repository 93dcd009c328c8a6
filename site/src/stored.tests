// Puts saves in a tab's storage, as another tab would. They're spelled out by hand, so that a test
// fails if the page stops reading what players have saved.
import test_tabs { BrowserTab }

// One of today's saves. `deed` is its JSON, and `order` also serves as its id.
pub fn store_save(tab: BrowserTab, orchard_key: Str, order: Int, deed: Str) {
  save = "\{\"orchard_key\":\"{orchard_key}\",\"order\":{order},\"deed\":{deed}}"
  tab.store_file("saves/{order}", save.bytes)
}

// The one text that earlier versions saved. Each entry is an orchard's key and its JSON.
pub fn store_old_saves(tab: BrowserTab, entries: [(Text, Text)], is_heard: Bool = true) {
  members = entries.map(((key, entry)) => "\"{key}\":{entry}").join(",")
  tab.store(:local, "orchards", "\{\"by_key\":\{{members}}}", is_heard: is_heard)
}
