import test_tabs
import ./playing { advice, choose, crew_counts, held_spots, open_quietly, tally }

with test_tabs

test "each mistake is explained" {
  (orchard, letters, explanation) = each(
    (1, "ADE B", "Every ladder is up. Move one of their feet, or take one down."),
    (4, "ADH GIJ BG", "Rowan's ladder has that stone, and ladders can't share one."),
    (4, "ABC", "Three feet in a line would topple over."),
    (4, "CD", "Too wide. A ladder's feet can be 10 paces apart at most."),
    (4, "ADH GIJ EFK", "That would tangle with Rowan's ladder. They can't even touch."),
  )
  tab = open_quietly("/?orchard={orchard}")
  choose(tab, letters)
  expect advice(tab) == explanation
}

test "a stance is described before it's chosen, and Cancel puts a lifted foot back" {
  tab = open_quietly("/?orchard=3")
  choose(tab, "ADG D")
  expect advice(tab) == "6.4 paces wide, 3 m tall: 7 in reach."
  tab.focus("Spot I")
  expect advice(tab) == "9 paces wide, 2 m tall: 1 in reach, 6 too high."
  tab.click("Cancel")
  expect held_spots(tab).is_empty() and crew_counts(tab) == ["7"]
}

test "hints point out a bad ladder, then two feet of a good one, and then the third" {
  tab = open_quietly("/")
  choose(tab, "ABC")
  tab.click("Hint")
  expect advice(tab) == "A perfect harvest needs a ladder moved. Start with Hazel's."
  tab.click("Take it down")
  tab.click("Hint")
  expect held_spots(tab) == ["A", "E"]
  expect advice(tab) == "Two feet are down, on A and E. Choose the third, or ask again."
  tab.click("Hint")
  expect advice(tab) == "The third foot goes on D."
  choose(tab, "D")
  expect advice(tab) == "Every ladder is up. Drag a foot to move it, or send up the pickers."
  tab.click("Hint")
  expect advice(tab) == "Those ladders can't be bettered. Send up the pickers!"
}

test "a first hint says that its two feet are down, so only the third is chosen" {
  tab = open_quietly("/?orchard=1")
  tab.click("Hint")
  expect advice(tab) == "Two feet are down, on A and E. Choose the third, or ask again."
  tab.click("Hint")
  expect advice(tab) == "The third foot goes on D."
  choose(tab, "D")
  expect tally(tab) == ["16 of 16 in reach"]
}

test "asking a third time repeats the third foot, and no hint is a move" {
  tab = open_quietly("/?orchard=1")
  for sentence in [
    "Two feet are down, on A and E. Choose the third, or ask again.",
    "The third foot goes on D.",
    "The third foot goes on D.",
  ] {
    tab.press("?")
    expect advice(tab) == sentence and held_spots(tab) == ["A", "E"]
  }

  tab.click("Cancel")
  expect held_spots(tab).is_empty() and tab.is_disabled("Undo")
}

test "a hint doesn't blame the one ladder that's well placed" {
  // A perfect harvest here is BCD, GHK and FIJ.
  tab = open_quietly("/?orchard=5")
  choose(tab, "BCD EGI HJL")
  tab.click("Hint")
  tab.click("Take it down")
  expect tab.is_visible("Take down Hazel's ladder")
}

// The spots that a player would choose on reading this: those that it names, except in a sentence
// that says they're down.
fn spots_asked_for(words: Str) -> Text {
  var asked = ""
  for sentence in words.split('.') {
    if sentence.contains(" are down") { continue }
    for word in sentence.replace(",", "").split(' ') {
      if word.size == 1 and word[0] is 'A'..='Z' { asked.add(word) }
    }
  }

  asked
}

test "doing just what each hint says never takes a foot back, and ends in a perfect plan" {
  (key, pickers) = each(("1", 1), ("4", 3), ("gentle-1", 3), ("knotty-7", 5), ("wild-3", 4))
  tab = open_quietly("/?orchard={key}")
  for _ in 0..pickers * 2 {
    tab.click("Hint")
    held = held_spots(tab)
    asked = spots_asked_for(advice(tab))
    expect held.size == 2 and not held.any(spot => asked.contains(spot))
    if asked.is_empty() { expect held.all(spot => advice(tab).contains(" {spot}")) }
    choose(tab, asked)
  }

  tab.click("Hint")
  expect advice(tab) == "Those ladders can't be bettered. Send up the pickers!"
}
