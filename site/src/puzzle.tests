import ./samples { trail_keys }

expect season.levels.size == 12

test "a key reads back as itself" {
  key = each(
    "1",
    "12",
    "2027-01-08",
    "wild-0",
    "wild-4294967295",
    "gentle-1",
    "tricky-17",
    "knotty-200",
  )
  expect Puzzle.from_key(key)?.key() == key
}

test "a key that names no orchard is refused" {
  expect Puzzle.from_key(each("", "0", "13", "-1", "wild-", "wild--4", "2027-02-30", "pear"))
    is none
}

test "a number that's not on a trail is refused" {
  expect Puzzle.from_key(each("gentle-0", "knotty-201", "tricky-", "tricky--1", "gentle", "hard-1"))
    is none
}

test "each day has its own orchard" {
  today = Puzzle.from_key("2027-01-11")?.level()
  expect today != Puzzle.from_key(each("2027-01-12", "2027-11-01", "2028-01-11"))?.level()
}

test "each orchard leads to the next, through the season and then all three trails" {
  keys = List.filled_by(12, i => "{i + 1}") + trail_keys()
  for i, key in keys {
    expect Puzzle.from_key(key)?.next()?.key() == keys.get(i + 1)
  }
}
