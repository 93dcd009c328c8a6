// People send each other links, and ladders are saved by their spots' letters. So each key has to
// go on giving the same orchard. If one of these tests fails, mend the code and not the answer.
import codec
import sha256
import test_tabs { css, role }
import time { Date }
import ./playing { open_quietly }
import ./samples { chart, orchard_at, trail_keys }

fn chart_at(key: Str) -> Text { chart(orchard_at(key)) }

fn fingerprint(keys: [Text]) -> Text {
  codec.hex(sha256.sha256(keys.map(key => chart_at(key)).join("\n"))[..8])
}

fn days_from(first: Str, count: Size) -> List<Text> {
  List.filled_by(count, i => "{Date.parse(first)?.plus_days(i) else panic("that's no date")}")
}

test "a day's link and the largest seed's give the orchards that they always have" {
  expect chart_at("2027-01-08") == """
    4 ladders
    . . . . A ^ . . . . . B .
    . C . . 1 . D 1 1 1 . . ^
    . . . 1 1 1 . 1 1 1 . . .
    ^ . E . 1 . . . 1 F . G .
    . . . ^ . . H 2 2 . . . ^
    . . I . . . 2 2 2 . J . .
    . . . 3 3 K . 2 . 2 2 . L
    . . . 3 3 3 . . M 2 2 2 .
    . N . . 3 3 . . . 2 2 O .
    . ^ . P . Q ^ . R . . . .
    """
  expect chart_at("wild-4294967295") == """
    3 ladders
    . . ^ . . . . . . . . ^ .
    A . . . . . . B . C . . .
    . . . D . E ^ . 1 1 . . .
    F 2 2 2 . . . 1 1 1 . . ^
    . 2 2 2 . 3 3 . 1 . G . .
    . 2 2 . 3 3 3 H . . . . .
    . . I . . 3 . . 1 1 . J .
    K . . . . . . . 1 1 1 . .
    . . . . L ^ . . M 1 N ^ O
    . . ^ . . . . . . . . . .
    """
}

test "the season, two years of days and a thousand seeds give the orchards that they always have" {
  expect fingerprint(List.filled_by(12, i => "{i + 1}")) == "e1a221c08061e0e8"
  expect fingerprint(days_from("2027-01-01", 731)) == "457fb7683d8f1493"
  expect fingerprint(List.filled_by(1000, i => "wild-{i * 1001}")) == "28c62489f2820091"
}

test "every trail link gives the orchard that it always has" {
  expect fingerprint(trail_keys()) == "c3c2359ef51f7f31"
}

// The tests above run as native code, but a browser grows its orchards in JavaScript.
test "the page draws the same orchards as the pinned ones" with test_tabs {
  key = each(
    "2027-01-08",
    "wild-0",
    "wild-999999",
    "wild-4294967295",
    "gentle-1",
    "tricky-17",
    "knotty-200",
  )
  orchard = orchard_at(key)
  tab = open_quietly("/?orchard={key}")
  expect [".crew li", ".spot", ".fruit", ".molehill"].map(part => tab.count(css(part)))
    == [orchard.ladder_count, orchard.spots.size, orchard.crop.size, orchard.molehills.size]
  for spot in orchard.spots {
    expect tab.attribute("Spot {orchard.letter_of(spot)}", "aria-description")
      == "{spot.x} across, {spot.y} down"
  }

  for fruit in orchard.crop {
    expect tab.count(role(:img, "{fruit.kind.name}, {fruit.at.x} across, {fruit.at.y} down")) == 1
  }
}
